fps 24
shutter 360 deg
wheel rear 14 spokes diameter 45 in
wheel front 12 spokes diameter 44 in
drift 5%
at 0 s speed 60 km/h
at 4 s speed 62 km/h
