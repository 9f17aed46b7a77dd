author: Di Wong
reason: Raise the allowance for the rest of the year
base: 3

allowance from 2027-01-01 to next = 13000
