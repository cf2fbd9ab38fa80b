ORIGINAL: 35 frames at 24000/1001 fps, shutter 1/48 s (about 179.82 deg)

wheel  frames  seconds    looks     spokes per frame  seen as
rear   0-34    0.00-1.46  backward  about 0.974       about -0.026
front  0-34    0.00-1.46  backward  about 0.989       about -0.011

Misleading frames: rear 35, front 35.

SUGGESTION: with speeds within 10% and a shutter of up to 1/32 s (about 269.73 deg)

frame  seconds  speed     suggested  change
0      0.00     12.5 mph  13.5 mph   +8.0%
35     1.46     12.5 mph  13.5 mph   +8.0%

Keep the shutter at 1/48 s (about 179.82 deg).

With these settings, no wheel is misleading.
