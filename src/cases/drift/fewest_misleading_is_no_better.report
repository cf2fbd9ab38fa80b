ORIGINAL: 48 frames at 24 fps, shutter 180 deg (1/48 s)

wheel  frames  seconds    looks       spokes per frame  seen as
rear   6       0.25-0.29  flickering  about 0.499       about 0.499
rear   7-12    0.29-0.54  backward    0.576 to 0.960    -0.040 to -0.424
rear   13      0.54-0.58  crawling    about 1.036       about 0.036
rear   19      0.79-0.83  flickering  about 1.497       about 0.497
rear   20-23   0.83-1.00  backward    1.574 to 1.804    -0.196 to -0.426
front  4       0.17-0.21  flickering  about 0.457       about 0.457
front  5-9     0.21-0.42  backward    0.558 to 0.965    -0.035 to -0.442
front  14      0.58-0.63  flickering  about 1.472       about 0.472
front  15-17   0.63-0.75  backward    1.574 to 1.777    -0.223 to -0.426

Misleading frames: rear 13, front 10.

AT RISK: with a drift of 5%

wheel  frames  seconds    could look
rear   18      0.75-0.79  flickering
rear   24-47   1.00-2.00  backward
front  10      0.42-0.46  crawling
front  18-20   0.75-0.88  frozen, backward
front  23-47   0.96-2.00  backward, flickering

Frames at risk: rear 25, front 29.

SUGGESTION: with speeds within 10% and a shutter of up to 180 deg (1/48 s)

None of the changes that were tried helps.

STILL MISLEADING

wheel  frames  seconds    looks       spokes per frame  seen as
rear   6       0.25-0.29  flickering  about 0.499       about 0.499
rear   7-12    0.29-0.54  backward    0.576 to 0.960    -0.040 to -0.424
rear   13      0.54-0.58  crawling    about 1.036       about 0.036
rear   19      0.79-0.83  flickering  about 1.497       about 0.497
rear   20-23   0.83-1.00  backward    1.574 to 1.804    -0.196 to -0.426
front  4       0.17-0.21  flickering  about 0.457       about 0.457
front  5-9     0.21-0.42  backward    0.558 to 0.965    -0.035 to -0.442
front  14      0.58-0.63  flickering  about 1.472       about 0.472
front  15-17   0.63-0.75  backward    1.574 to 1.777    -0.223 to -0.426

Misleading frames: rear 13, front 10.

STILL AT RISK

wheel  frames  seconds    could look
rear   18      0.75-0.79  flickering
rear   24-47   1.00-2.00  backward
front  10      0.42-0.46  crawling
front  18-20   0.75-0.88  frozen, backward
front  23-47   0.96-2.00  backward, flickering

Frames at risk: rear 25, front 29.

SAFE SPEEDS

frames  seconds    speed    slowest      fastest
24-47   1.00-2.00  49 km/h  47.867 km/h  49.266 km/h
