ORIGINAL: 48 frames at 24 fps, shutter 180 deg (1/48 s)

No wheel is misleading.

AT RISK: with a drift of 2%

wheel  frames  seconds    could look
rear   0-47    0.00-2.00  crawling

Frames at risk: rear 48, front 0.

SUGGESTION: with speeds within 10% and a shutter of up to 270 deg (1/32 s)

frame  seconds  speed        suggested    change
0      0.00     23.868 km/h  24.345 km/h  +2.0%
48     2.00     23.868 km/h  24.345 km/h  +2.0%

Keep the shutter at 180 deg (1/48 s).

With these settings, no wheel is misleading.

With these settings, no wheel is at risk.

SAFE SPEEDS

frames  seconds    speed        slowest      fastest
0-47    0.00-2.00  24.345 km/h  23.847 km/h  31.319 km/h
