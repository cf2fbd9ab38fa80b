speedometer 0.5 mph
fps 24
shutter 180 deg
wheel rear 14 spokes diameter 54 in
wheel front 12 spokes diameter 42 in
at 0 s speed 0 mph
at 1 s speed 15 mph
at 3 s speed 15 mph
limit speed 20%
limit shutter 180 deg
