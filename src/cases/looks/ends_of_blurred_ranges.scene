# Each speed is held for a second. They're on the ends of the ranges, just outside them, and frozen.
fps 24
shutter 112.5 deg
wheel rear 12 spokes circumference 3 m
limit speed 0%
limit shutter 112.5 deg
at 0 s speed 17.274 m/s
at 1 s speed 17.274 m/s
at 1 s speed 17.28 m/s
at 2 s speed 17.28 m/s
at 2 s speed 18 m/s
at 3 s speed 18 m/s
at 3 s speed 21.12 m/s
at 4 s speed 21.12 m/s
at 4 s speed 21.126 m/s
at 5 s speed 21.126 m/s
at 5 s speed 34.554 m/s
at 6 s speed 34.554 m/s
at 6 s speed 34.56 m/s
at 7 s speed 34.56 m/s
at 7 s speed 42.24 m/s
at 8 s speed 42.24 m/s
at 8 s speed 42.246 m/s
at 9 s speed 42.246 m/s
at 9 s speed 51.834 m/s
at 10 s speed 51.834 m/s
at 10 s speed 51.84 m/s
at 11 s speed 51.84 m/s
