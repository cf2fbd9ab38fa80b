fps 24
shutter 180 deg
wheel rear 14 spokes diameter 54 in
wheel front 12 spokes diameter 42 in
at 0 s speed 27 mph
at 3 s speed 27 mph
limit speed 12%
limit shutter 240 deg
