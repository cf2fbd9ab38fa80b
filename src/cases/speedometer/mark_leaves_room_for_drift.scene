fps 24
shutter 180 deg
wheel rear 14 spokes circumference 3.68 m
wheel front 12 spokes circumference 3 m
at 0 s speed 24 km/h
at 2 s speed 24 km/h
limit speed 12.5%
drift 2%
speedometer 0.5 km/h
