ORIGINAL: 48 frames at 24 fps, shutter 180 deg (1/48 s)

wheel  frames  seconds    looks     spokes per frame  seen as
rear   0-47    0.00-2.00  backward  about 0.703       about -0.297
front  0-47    0.00-2.00  backward  about 0.729       about -0.271

Misleading frames: rear 48, front 48.

SUGGESTION: with speeds within 70% and a shutter of up to 200 deg (1/43.2 s)

frame  seconds  speed    suggested   change
0      0.00     18 km/h  11.07 km/h  -38.5%
48     2.00     18 km/h  11.07 km/h  -38.5%

Keep the shutter at 180 deg (1/48 s).

With these settings, no wheel is misleading.
