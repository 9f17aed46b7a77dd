author: Di Wong
reason: Winter relief
base: 1

allowance from 2026-12-01 to 2027-02-28 = 13000
