fps 24
shutter 270 deg
wheel rear 12 spokes circumference 3 m
at 0 s speed 7 m/s
at 4 s speed 24 m/s
limit speed 0%
limit shutter 360 deg
