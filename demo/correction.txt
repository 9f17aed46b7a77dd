author: Bob Roy
reason: Correct September's prices
base: 4

cpi from 2026-09-01 to 2026-09-30 = 103.4
