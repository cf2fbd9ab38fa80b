# A buggy, shot on video.
fps 24000/1001
shutter 1/48 s
wheel rear 16 spokes diameter 4 ft  # the larger
wheel front 14 spokes circumference 3300 mm
at 0 ms speed 12.5 mph
at 1480 ms speed 12.5 mph
