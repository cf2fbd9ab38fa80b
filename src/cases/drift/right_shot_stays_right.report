ORIGINAL: 24 frames at 24 fps, shutter 180 deg (1/48 s)

No wheel is misleading.

AT RISK: with a drift of 5%

wheel  frames  seconds    could look
rear   0-23    0.00-1.00  frozen
front  0-23    0.00-1.00  backward, flickering
cart   0-23    0.00-1.00  frozen

Frames at risk: rear 24, front 24, cart 24.

SUGGESTION: with speeds within 5% and a shutter of up to 180 deg (1/48 s)

frame  seconds  speed     suggested   change
0      0.00     13.7 m/s  13.015 m/s  -5.0%
24     1.00     13.7 m/s  13.015 m/s  -5.0%

Keep the shutter at 180 deg (1/48 s).

With these settings, no wheel is misleading.

STILL AT RISK

wheel  frames  seconds    could look
rear   0-23    0.00-1.00  frozen
cart   0-23    0.00-1.00  frozen

Frames at risk: rear 24, front 0, cart 24.

SAFE SPEEDS

frames  seconds    speed       slowest    fastest
0-23    0.00-1.00  13.015 m/s  11.88 m/s  13.028 m/s
