ORIGINAL: 24 frames at 24 fps, shutter 180 deg (1/48 s)

wheel  frames  seconds    looks     spokes per frame  seen as
rear   12-13   0.50-0.58  crawling  1.004 to 1.012    0.004 to 0.012
rear   14-23   0.58-1.00  backward  0.931 to 0.997    -0.003 to -0.069
front  16-21   0.67-0.92  crawling  1.007 to 1.047    0.007 to 0.047
front  22-23   0.92-1.00  backward  0.992 to 1.000    -0.000 to -0.008

Misleading frames: rear 12, front 8.

SUGGESTION: with speeds within 10%, in steps of 0.5 km/h, and a shutter of up to 180 deg (1/48 s)

frame  seconds  speed    suggested  change
0      0.00     24 km/h  25 km/h    +4.2%
12     0.50     24 km/h  25 km/h    +4.2%
12     0.50     23 km/h  25 km/h    +8.7%
24     1.00     21 km/h  23 km/h    +9.5%

Keep the shutter at 180 deg (1/48 s).

STILL MISLEADING

wheel  frames  seconds    looks     spokes per frame  seen as
rear   19-23   0.79-1.00  crawling  1.019 to 1.048    0.019 to 0.048

Misleading frames: rear 5, front 0.
