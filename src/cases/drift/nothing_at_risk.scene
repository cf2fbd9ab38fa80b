fps 24
shutter 180 deg
wheel rear 12 spokes circumference 3 m
at 0 s speed 7 m/s
at 1 s speed 7 m/s
drift 10%
