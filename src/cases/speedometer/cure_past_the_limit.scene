fps 24
shutter 180 deg
wheel rear 14 spokes circumference 3.68 m
wheel front 12 spokes circumference 3 m
at 0 s speed 21.6 km/h
at 2 s speed 21.6 km/h
speedometer 1 km/h
