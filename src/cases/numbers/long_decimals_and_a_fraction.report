ORIGINAL: 48 frames at 23.976023976 fps, shutter 172.8000001 deg (about 1/49.95 s)

wheel  frames  seconds    looks     spokes per frame  seen as
front  24-47   1.00-2.00  backward  about 0.984       about -0.016

Misleading frames: front 24.

AT RISK: with a drift of 1.0000001%

No wheel is at risk.

SUGGESTION: with speeds within 10.0000001% and a shutter of up to 200 deg (about 1/43.16 s)

frame  seconds  speed     suggested  change
0      0.00     20/3 m/s  20/3 m/s   none
24     1.00     20/3 m/s  20/3 m/s   none
24     1.00     5.9 m/s   6.372 m/s  +8.0%
48     2.00     5.9 m/s   6.372 m/s  +8.0%

Keep the shutter at 172.8000001 deg (about 1/49.95 s).

With these settings, no wheel is misleading.

With these settings, no wheel is at risk.

SAFE SPEEDS

frames  seconds    speed      slowest    fastest
0-23    0.00-1.00  20/3 m/s   6.294 m/s  8.691 m/s
24-47   1.00-2.00  6.372 m/s  6.294 m/s  8.691 m/s
