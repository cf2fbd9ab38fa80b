fps 24
shutter 180 deg
wheel rear 14 spokes diameter 54 in
wheel front 12 spokes diameter 42 in
drift 2%
limit shutter 360 deg
limit speed 90%
at 0 s speed 30 mph
at 10 s speed 35 mph
at 20 s speed 30 mph
at 30 s speed 35 mph
at 40 s speed 30 mph
at 50 s speed 35 mph
at 60 s speed 30 mph
at 70 s speed 35 mph
at 80 s speed 30 mph
at 90 s speed 35 mph
at 100 s speed 30 mph
at 110 s speed 35 mph
at 120 s speed 30 mph
