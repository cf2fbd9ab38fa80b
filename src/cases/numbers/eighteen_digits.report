ORIGINAL: 48 frames at 24 fps, shutter 180 deg (1/48 s)

wheel  frames  seconds    looks     spokes per frame  seen as
rear   0-47    0.00-2.00  backward  175/184           -9/184
front  0-47    0.00-2.00  frozen    1                 0

Misleading frames: rear 48, front 48.

AT RISK: with a drift of 1/524288%

No wheel is at risk.

SUGGESTION: with speeds within 0.000003814697265625% and a shutter of up to 180 deg (1/48 s)

None of the changes that were tried helps.

STILL MISLEADING

wheel  frames  seconds    looks     spokes per frame  seen as
rear   0-47    0.00-2.00  backward  175/184           -9/184
front  0-47    0.00-2.00  frozen    1                 0

Misleading frames: rear 48, front 48.

With these settings, no wheel is at risk.

SAFE SPEEDS

frames  seconds    speed      slowest  fastest
0-47    0.00-2.00  21.6 km/h  none     none
