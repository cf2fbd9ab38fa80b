fps 24
shutter 1/48 s
wheel rear 12 spokes circumference 3 m
at 0 s speed 11.4 m/s
at 1 s speed 11.4 m/s
