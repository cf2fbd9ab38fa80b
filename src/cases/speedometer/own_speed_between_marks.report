ORIGINAL: 72 frames at 24 fps, shutter 180 deg (1/48 s)

wheel  frames  seconds    looks       spokes per frame  seen as
rear   24-71   1.00-3.00  flickering  about 1.497       about 0.497
front  24-71   1.00-3.00  backward    85/54             -23/54

Misleading frames: rear 48, front 48.

SUGGESTION: with speeds within 15%, in steps of 1 km/h, and a shutter of up to 180 deg (1/48 s)

frame  seconds  speed     suggested  change
0      0.00     8.1 km/h  8.1 km/h   none
24     1.00     8.1 km/h  8.1 km/h   none
24     1.00     34 km/h   31 km/h    -8.8%
72     3.00     34 km/h   31 km/h    -8.8%

Keep the shutter at 180 deg (1/48 s).

With these settings, no wheel is misleading.
