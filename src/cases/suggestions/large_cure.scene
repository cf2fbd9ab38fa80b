fps 24
shutter 180 deg
wheel rear 14 spokes diameter 52 in
wheel front 12 spokes diameter 43 in
limit speed 70%
limit shutter 200 deg
at 0 s speed 18 km/h
at 2 s speed 18 km/h
