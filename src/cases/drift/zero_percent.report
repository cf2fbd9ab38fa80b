ORIGINAL: 96 frames at 24 fps, shutter 180 deg (1/48 s)

wheel  frames  seconds    looks     spokes per frame  seen as
rear   48-95   2.00-4.00  backward  0.667 to 2.900    -0.100 to -0.333

Misleading frames: rear 48.

AT RISK: with a drift of 0%

No wheel is at risk.

SUGGESTION: with speeds within 2% and a shutter of up to 230 deg (about 1/37.57 s)

frame  seconds  speed     suggested  change
0      0.00     0 m/s     0 m/s      none
24     1.00     0 m/s     0 m/s      none
24     1.00     2 m/s     2 m/s      none
48     2.00     2 m/s     2 m/s      none
48     2.00     4 m/s     4 m/s      none
72     3.00     4 m/s     4 m/s      none
72     3.00     17.4 m/s  17.4 m/s   none
96     4.00     17.4 m/s  17.4 m/s   none

Open the shutter to 225 deg (1/38.4 s).

STILL MISLEADING

wheel  frames  seconds    looks     spokes per frame  seen as
rear   48-71   2.00-3.00  backward  2/3               -1/3

Misleading frames: rear 24.

With these settings, no wheel is at risk.

SAFE SPEEDS

frames  seconds    speed     slowest    fastest
24-47   1.00-2.00  2 m/s     0 m/s      2.699 m/s
48-71   2.00-3.00  4 m/s     none       none
72-95   3.00-4.00  17.4 m/s  17.28 m/s  17.999 m/s
