ORIGINAL: 48 frames at 24 fps, shutter 180 deg (1/48 s)

wheel  frames  seconds    looks     spokes per frame  seen as
rear   0-47    0.00-2.00  backward  175/184           -9/184
front  0-47    0.00-2.00  frozen    1                 0

Misleading frames: rear 48, front 48.

SUGGESTION: with speeds within 10%, in steps of 1 km/h, and a shutter of up to 270 deg (1/32 s)

frame  seconds  speed      suggested  change
0      0.00     21.6 km/h  23 km/h    +6.5%
48     2.00     21.6 km/h  23 km/h    +6.5%

Keep the shutter at 180 deg (1/48 s).

STILL MISLEADING

wheel  frames  seconds    looks     spokes per frame  seen as
rear   0-47    0.00-2.00  crawling  875/864           11/864

Misleading frames: rear 48, front 0.
