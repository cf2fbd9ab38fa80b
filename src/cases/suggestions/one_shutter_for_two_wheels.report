ORIGINAL: 72 frames at 24 fps, shutter 180 deg (1/48 s)

wheel  frames  seconds    looks     spokes per frame  seen as
rear   0-71    0.00-3.00  backward  about 1.634       about -0.366

Misleading frames: rear 72, front 0.

SUGGESTION: with speeds within 12% and a shutter of up to 240 deg (1/36 s)

frame  seconds  speed   suggested  change
0      0.00     27 mph  27 mph     none
72     3.00     27 mph  27 mph     none

Open the shutter to 200 deg (1/43.2 s).

With these settings, no wheel is misleading.
