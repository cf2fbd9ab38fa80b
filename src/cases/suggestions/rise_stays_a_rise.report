ORIGINAL: 96 frames at 24 fps, shutter 180 deg (1/48 s)

wheel  frames  seconds    looks       spokes per frame  seen as
rear   0-95    0.00-4.00  backward    2.593 to 2.678    -0.322 to -0.407
front  25-84   1.04-3.54  flickering  2.450 to 2.500    0.450 to 0.500
front  85-95   3.54-4.00  backward    2.501 to 2.509    -0.491 to -0.499

Misleading frames: rear 96, front 71.

SUGGESTION: with speeds within 10% and a shutter of up to 270 deg (1/32 s)

frame  seconds  speed    suggested   change
0      0.00     60 km/h  56.4 km/h   -6.0%
96     4.00     62 km/h  56.42 km/h  -9.0%

Keep the shutter at 180 deg (1/48 s).

With these settings, no wheel is misleading.
