ORIGINAL: 48 frames at 24 fps, shutter 180 deg (1/48 s)

wheel  frames  seconds    looks     spokes per frame  seen as
rear   0-47    0.00-2.00  backward  175/184           -9/184
front  0-47    0.00-2.00  frozen    1                 0

Misleading frames: rear 48, front 48.

AT RISK: with a drift of 2%

No wheel is at risk.

SUGGESTION: with speeds within 15% and a shutter of up to 270 deg (1/32 s)

frame  seconds  speed      suggested    change
0      0.00     21.6 km/h  24.408 km/h  +13.0%
48     2.00     21.6 km/h  24.408 km/h  +13.0%

Keep the shutter at 180 deg (1/48 s).

With these settings, no wheel is misleading.

With these settings, no wheel is at risk.

SAFE SPEEDS

frames  seconds    speed        slowest      fastest
0-47    0.00-2.00  24.408 km/h  23.847 km/h  31.319 km/h
