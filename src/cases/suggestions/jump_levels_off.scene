fps 24
shutter 180 deg
wheel rear 14 spokes diameter 46 in
wheel front 12 spokes diameter 37 in
limit shutter 180 deg
speedometer 0.5 km/h
at 0 s speed 24 km/h
at 0.5 s speed 24 km/h
at 0.5 s speed 23 km/h
at 1 s speed 21 km/h
