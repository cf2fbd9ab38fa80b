fps 24
shutter 180 deg
wheel rear 14 spokes circumference 3.68 m
wheel front 12 spokes circumference 3 m
drift 3%
at 0 s speed 6.7055556 m/s
at 2 s speed 6.7055556 m/s
