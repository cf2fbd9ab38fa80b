ORIGINAL: 48 frames at 24 fps, shutter 180 deg (1/48 s)

wheel  frames  seconds    looks     spokes per frame  seen as
rear   2-3     0.08-0.17  backward  0.594 to 0.832    -0.168 to -0.406
front  2-3     0.08-0.17  backward  0.598 to 0.838    -0.162 to -0.402

Misleading frames: rear 2, front 2.

AT RISK: with a drift of 3%

wheel  frames  seconds    could look
rear   4       0.17-0.21  crawling
rear   6-47    0.25-2.00  flickering
front  4       0.17-0.21  crawling
front  6-47    0.25-2.00  flickering

Frames at risk: rear 43, front 43.

SUGGESTION: with speeds within 10% and a shutter of up to 180 deg (1/48 s)

frame  seconds  speed    suggested   change
0      0.00     0 km/h   0 km/h      none
6      0.25     33 km/h  32.34 km/h  -2.0%
48     2.00     33 km/h  32.34 km/h  -2.0%

Keep the shutter at 180 deg (1/48 s).

STILL MISLEADING

wheel  frames  seconds    looks     spokes per frame  seen as
rear   2-3     0.08-0.17  backward  0.582 to 0.815    -0.185 to -0.418
rear   4       0.17-0.21  crawling  about 1.048       about 0.048
front  2-3     0.08-0.17  backward  0.586 to 0.821    -0.179 to -0.414

Misleading frames: rear 3, front 2.

STILL AT RISK

wheel  frames  seconds    could look
front  4       0.17-0.21  crawling

Frames at risk: rear 0, front 1.

SAFE SPEEDS

frames  seconds    speed       slowest      fastest
6-47    0.25-2.00  32.34 km/h  24.303 km/h  33.323 km/h
