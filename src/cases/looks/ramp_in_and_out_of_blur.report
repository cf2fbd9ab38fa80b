ORIGINAL: 96 frames at 24 fps, shutter 270 deg (1/32 s)

wheel  frames  seconds    looks       spokes per frame  seen as
rear   10      0.42-0.46  flickering  189/128           61/128
rear   11-27   0.46-1.17  backward    1.506 to 1.978    -0.022 to -0.494
rear   28-29   1.17-1.25  crawling    2.008 to 2.037    0.008 to 0.037
rear   60-61   2.50-2.58  backward    2.952 to 2.982    -0.018 to -0.048
rear   62-63   2.58-2.67  crawling    3.011 to 3.041    0.011 to 0.041
rear   77-78   3.21-3.29  flickering  3.454 to 3.484    0.454 to 0.484
rear   79-82   3.29-3.46  backward    3.513 to 3.602    -0.398 to -0.487

Misleading frames: rear 30.

SUGGESTION: with speeds within 0% and a shutter of up to 360 deg (1/24 s)

frame  seconds  speed   suggested  change
0      0.00     7 m/s   7 m/s      none
96     4.00     24 m/s  24 m/s     none

Open the shutter to 360 deg (1/24 s).

STILL MISLEADING

wheel  frames  seconds    looks       spokes per frame  seen as
rear   10      0.42-0.46  flickering  189/128           61/128
rear   11-20   0.46-0.88  backward    1.506 to 1.772    -0.228 to -0.494
rear   43-44   1.79-1.88  flickering  2.451 to 2.480    0.451 to 0.480
rear   45-51   1.88-2.17  backward    2.510 to 2.687    -0.313 to -0.490

Misleading frames: rear 20.
