ORIGINAL: 120 frames at 24 fps, shutter 180 deg (1/48 s)

No wheel is misleading.

AT RISK: with a drift of 4%

wheel  frames  seconds    could look
rear   0-47    0.00-2.00  frozen
rear   72-119  3.00-5.00  flickering, crawling

Frames at risk: rear 96.

SUGGESTION: with speeds within 0% and a shutter of up to 180 deg (1/48 s)

None of the changes that were tried helps.

With these settings, no wheel is misleading.

STILL AT RISK

wheel  frames  seconds    could look
rear   0-47    0.00-2.00  frozen
rear   72-119  3.00-5.00  flickering, crawling

Frames at risk: rear 96.

SAFE SPEEDS

frames  seconds    speed       slowest     fastest
0-23    0.00-1.00  11.9 m/s    10.8 m/s    11.999 m/s
24-47   1.00-2.00  12.5 m/s    12.001 m/s  14.699 m/s
48-71   2.00-3.00  12.501 m/s  12.001 m/s  14.699 m/s
72-95   3.00-4.00  6.3 m/s     6.3 m/s     8.699 m/s
96-119  4.00-5.00  2.6 m/s     0 m/s       2.699 m/s
