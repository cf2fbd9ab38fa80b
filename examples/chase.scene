# A stagecoach waits, pulls away, trots, and then breaks into a gallop.
fps 24000/1001
shutter 180 deg

wheel rear 14 spokes diameter 54 in
wheel front 12 spokes diameter 42 in

at 0 s speed 0 mph
at 0.5 s speed 0 mph
at 2 s speed 15.5 mph
at 5 s speed 15.5 mph
at 6 s speed 27 mph
at 9 s speed 27 mph

limit speed 12%
limit shutter 240 deg
