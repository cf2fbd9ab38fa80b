ORIGINAL: 24 frames at 24 fps, shutter 180 deg (1/48 s)

wheel  frames  seconds    looks     spokes per frame  seen as
rear   0-23    0.00-1.00  backward  29/10             -1/10

Misleading frames: rear 24.

SUGGESTION: with speeds within 10% and a shutter of up to 270 deg (1/32 s)

frame  seconds  speed     suggested  change
0      0.00     17.4 m/s  17.4 m/s   none
24     1.00     17.4 m/s  17.4 m/s   none

Open the shutter to 225 deg (1/38.4 s).

With these settings, no wheel is misleading.
