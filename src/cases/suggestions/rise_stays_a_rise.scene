fps 24
shutter 180 deg
wheel rear 14 spokes diameter 47 in
wheel front 12 spokes diameter 43 in
at 0 s speed 60 km/h
at 4 s speed 62 km/h
