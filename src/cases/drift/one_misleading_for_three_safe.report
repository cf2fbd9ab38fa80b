ORIGINAL: 72 frames at 24 fps, shutter 180 deg (1/48 s)

wheel  frames  seconds    looks     spokes per frame  seen as
rear   6-12    0.25-0.54  backward  0.506 to 0.972    -0.028 to -0.494
rear   19-22   0.79-0.96  backward  1.517 to 1.750    -0.250 to -0.483

Misleading frames: rear 11.

AT RISK: with a drift of 2%

wheel  frames  seconds    could look
rear   13      0.54-0.58  crawling
rear   18      0.75-0.79  flickering
rear   23      0.96-1.00  backward

Frames at risk: rear 3.

SUGGESTION: with speeds within 5% and a shutter of up to 180 deg (1/48 s)

frame  seconds  speed     suggested  change
0      0.00     0 m/s     0 m/s      none
24     1.00     11.2 m/s  11.48 m/s  +2.5%
72     3.00     11.2 m/s  11.48 m/s  +2.5%

Keep the shutter at 180 deg (1/48 s).

STILL MISLEADING

wheel  frames  seconds    looks       spokes per frame  seen as
rear   6-12    0.25-0.54  backward    0.518 to 0.997    -0.003 to -0.482
rear   18      0.75-0.79  flickering  about 1.475       about 0.475
rear   19-22   0.79-0.96  backward    1.555 to 1.794    -0.206 to -0.445

Misleading frames: rear 12.

With these settings, no wheel is at risk.

SAFE SPEEDS

frames  seconds    speed      slowest   fastest
24-71   1.00-3.00  11.48 m/s  10.8 m/s  11.999 m/s
