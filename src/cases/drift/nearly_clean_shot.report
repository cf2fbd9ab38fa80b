ORIGINAL: 96 frames at 24 fps, shutter 360 deg (1/24 s)

wheel  frames  seconds    looks       spokes per frame  seen as
front  93-95   3.88-4.00  flickering  2.451 to 2.452    0.451 to 0.452

Misleading frames: rear 0, front 3.

AT RISK: with a drift of 5%

wheel  frames  seconds    could look
rear   0-95    0.00-4.00  backward
front  0-92    0.00-3.88  backward, flickering

Frames at risk: rear 96, front 93.

SUGGESTION: with speeds within 10% and a shutter of up to 360 deg (1/24 s)

frame  seconds  speed    suggested   change
0      0.00     60 km/h  60 km/h     none
96     4.00     62 km/h  61.69 km/h  -0.5%

Keep the shutter at 360 deg (1/24 s).

With these settings, no wheel is misleading.

STILL AT RISK

wheel  frames  seconds    could look
rear   0-95    0.00-4.00  backward
front  0-95    0.00-4.00  backward, flickering

Frames at risk: rear 96, front 96.
