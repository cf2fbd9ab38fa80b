fps 24
shutter 180 deg
wheel rear 14 spokes diameter 47 in
wheel front 12 spokes diameter 40 in
limit shutter 180 deg
drift 3%
at 0 s speed 0 km/h
at 0.25 s speed 33 km/h
at 2 s speed 33 km/h
