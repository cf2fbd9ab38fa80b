fps 24
shutter 180 deg
wheel rear 12 spokes circumference 3 m
at 0 s speed 0 m/s
at 1 s speed 11.2 m/s
at 3 s speed 11.2 m/s
limit speed 5%
limit shutter 180 deg
drift 2%
