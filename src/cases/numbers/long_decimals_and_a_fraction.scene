fps 23.976023976
shutter 172.8000001 deg
wheel front 12 spokes circumference 3 m
drift 1.0000001%
limit speed 10.0000001%
limit shutter 200 deg
at 0 s speed 20/3 m/s
at 1 s speed 20/3 m/s
at 1 s speed 5.9 m/s
at 2 s speed 5.9 m/s
