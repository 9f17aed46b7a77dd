author: Ann Lee
reason: Opening table
base: 0

allowance from 2026-04-06 = 12000
band_width from 2026-04-06 = 38000
higher_threshold from 2026-04-06 = allowance + band_width
basic_rate from 2026-04-06 to 2027-04-05 = 20%
basic_rate from 2027-04-06 = 21%
income_tax from 2026-04-06 = bands(allowance: basic_rate, higher_threshold: 40%)
