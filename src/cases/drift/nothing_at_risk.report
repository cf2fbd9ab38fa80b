ORIGINAL: 24 frames at 24 fps, shutter 180 deg (1/48 s)

No wheel is misleading.

AT RISK: with a drift of 10%

No wheel is at risk, so nothing needs to change.

SAFE SPEEDS

frames  seconds    speed  slowest  fastest
0-23    0.00-1.00  7 m/s  6.3 m/s  8.699 m/s
