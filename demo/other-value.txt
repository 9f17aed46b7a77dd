author: Cy Diaz
reason: Widen the basic band
base: 1

band_width from 2027-04-06 = 40000
