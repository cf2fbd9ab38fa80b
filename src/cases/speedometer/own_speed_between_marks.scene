fps 24
shutter 180 deg
wheel rear 14 spokes circumference 3.68 m
wheel front 12 spokes circumference 3 m
at 0 s speed 8.1 km/h
at 1 s speed 8.1 km/h
at 1 s speed 34 km/h
at 3 s speed 34 km/h
limit speed 15%
limit shutter 180 deg
speedometer 1 km/h
