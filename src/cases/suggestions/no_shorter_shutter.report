ORIGINAL: 24 frames at 24 fps, shutter 180 deg (1/48 s)

wheel  frames  seconds    looks     spokes per frame  seen as
rear   0-23    0.00-1.00  backward  29/10             -1/10

Misleading frames: rear 24.

SUGGESTION: with speeds within 0% and a shutter of up to 220 deg (about 1/39.27 s)

None of the changes that were tried helps.

STILL MISLEADING

wheel  frames  seconds    looks     spokes per frame  seen as
rear   0-23    0.00-1.00  backward  29/10             -1/10

Misleading frames: rear 24.
