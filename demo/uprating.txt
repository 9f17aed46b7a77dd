author: Ann Lee
reason: Uprate the allowance by September's prices
base: 3

cpi from 2025-09-01 to 2026-08-31 = 100
cpi from 2026-09-01 to 2027-08-31 = 103.1
cpi from 2027-09-01 = 105.4
allowance from 2027-04-06 yearly until 2029 = round_up(allowance on 2027-04-05 * cpi on 2026-09-01 / cpi on 2025-09-01, 10)
