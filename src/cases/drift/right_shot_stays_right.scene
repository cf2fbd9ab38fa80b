fps 24
shutter 180 deg
wheel rear 14 spokes circumference 3.8 m
wheel front 12 spokes circumference 2.8 m
wheel cart 16 spokes circumference 4.4 m
at 0 s speed 13.7 m/s
at 1 s speed 13.7 m/s
limit speed 5%
limit shutter 180 deg
drift 5%
