ORIGINAL: 72 frames at 24 fps, shutter 180 deg (1/48 s)

wheel  frames  seconds    looks       spokes per frame  seen as
rear   12      0.50-0.54  flickering  about 0.473       about 0.473
rear   13-71   0.54-3.00  backward    0.511 to 0.908    -0.092 to -0.489
front  11      0.46-0.50  flickering  about 0.479       about 0.479
front  12-23   0.50-1.00  backward    0.521 to 0.980    -0.020 to -0.479
front  24-71   1.00-3.00  crawling    about 1.000       about 0.000

Misleading frames: rear 60, front 61.

SUGGESTION: with speeds within 20%, in steps of 0.5 mph, and a shutter of up to 180 deg (1/48 s)

frame  seconds  speed   suggested  change
0      0.00     0 mph   0 mph      none
24     1.00     15 mph  18 mph     +20.0%
72     3.00     15 mph  18 mph     +20.0%

Keep the shutter at 180 deg (1/48 s).

STILL MISLEADING

wheel  frames  seconds    looks       spokes per frame  seen as
rear   10      0.42-0.46  flickering  about 0.477       about 0.477
rear   11-21   0.46-0.92  backward    0.522 to 0.976    -0.024 to -0.478
rear   22      0.92-0.96  crawling    about 1.021       about 0.021
front  9       0.38-0.42  flickering  about 0.475       about 0.475
front  10-19   0.42-0.83  backward    0.525 to 0.975    -0.025 to -0.475
front  20      0.83-0.88  crawling    about 1.025       about 0.025

Misleading frames: rear 13, front 12.
