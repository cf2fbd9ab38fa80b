fps 24
shutter 180 deg
wheel rear 12 spokes circumference 3 m
at 0 s speed 0 m/s
at 1 s speed 0 m/s
at 1 s speed 2 m/s
at 2 s speed 2 m/s
at 2 s speed 4 m/s
at 3 s speed 4 m/s
at 3 s speed 17.4 m/s
at 4 s speed 17.4 m/s
limit speed 2%
limit shutter 230 deg
drift 0%
