fps 24
shutter 180 deg
wheel rear 12 spokes circumference 3 m
at 0 s speed 11.9 m/s
at 1 s speed 11.9 m/s
at 1 s speed 12.5 m/s
at 2 s speed 12.5 m/s
at 2 s speed 12.501 m/s
at 3 s speed 12.501 m/s
at 3 s speed 6.3 m/s
at 4 s speed 6.3 m/s
at 4 s speed 2.6 m/s
at 5 s speed 2.6 m/s
limit speed 0%
limit shutter 180 deg
drift 4%
