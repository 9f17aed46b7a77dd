author: Bob Roy
reason: Raise the allowance, backdated to October
base: 1

allowance from 2026-10-01 = round_up(12000 * 103.5%, 100)
