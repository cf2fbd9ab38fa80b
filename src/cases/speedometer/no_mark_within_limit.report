ORIGINAL: 48 frames at 24 fps, shutter 180 deg (1/48 s)

wheel  frames  seconds    looks     spokes per frame  seen as
rear   0-47    0.00-2.00  backward  about 1.541       about -0.459
front  0-47    0.00-2.00  backward  175/108           -41/108

Misleading frames: rear 48, front 48.

SUGGESTION: with speeds within 7%, in steps of 5 km/h, and a shutter of up to 180 deg (1/48 s)

None of the changes that were tried helps.

STILL MISLEADING

wheel  frames  seconds    looks     spokes per frame  seen as
rear   0-47    0.00-2.00  backward  about 1.541       about -0.459
front  0-47    0.00-2.00  backward  175/108           -41/108

Misleading frames: rear 48, front 48.
