fps 24
shutter 1/48 s
wheel rear 12 spokes circumference 3 m
at 0s speed 0m/s
at 1s speed 2m/s
