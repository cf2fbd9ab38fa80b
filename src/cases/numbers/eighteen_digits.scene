fps 24
shutter 180 deg
wheel rear 14 spokes circumference 3.68 m
wheel front 12 spokes circumference 3 m
at 0 s speed 21.6 km/h
at 2 s speed 21.6 km/h
drift 1/524288%
limit speed 1/262144%
limit shutter 180 deg
