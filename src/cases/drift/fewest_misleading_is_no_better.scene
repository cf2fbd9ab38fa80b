fps 24
shutter 180 deg
wheel rear 14 spokes diameter 54 in
wheel front 12 spokes diameter 35 in
limit shutter 180 deg
drift 5%
at 0 s speed 0 km/h
at 1 s speed 49 km/h
at 2 s speed 49 km/h
