ORIGINAL: 2,880 frames at 24 fps, shutter 180 deg (1/48 s)

No wheel is misleading.

AT RISK: with a drift of 2%

wheel  frames     seconds        could look
rear   0-16       0.00-0.71      backward
rear   115-178    4.79-7.46      frozen
rear   301-364    12.54-15.21    frozen
rear   463-496    19.29-20.71    backward
rear   595-658    24.79-27.46    frozen
rear   781-844    32.54-35.21    frozen
rear   943-976    39.29-40.71    backward
rear   1075-1138  44.79-47.46    frozen
rear   1261-1324  52.54-55.21    frozen
rear   1423-1456  59.29-60.71    backward
rear   1555-1618  64.79-67.46    frozen
rear   1741-1804  72.54-75.21    frozen
rear   1903-1936  79.29-80.71    backward
rear   2035-2098  84.79-87.46    frozen
rear   2221-2284  92.54-95.21    frozen
rear   2383-2416  99.29-100.71   backward
rear   2515-2578  104.79-107.46  frozen
rear   2701-2764  112.54-115.21  frozen
rear   2863-2879  119.29-120.00  backward
front  0-28       0.00-1.21      frozen
front  451-508    18.79-21.21    frozen
front  931-988    38.79-41.21    frozen
front  1411-1468  58.79-61.21    frozen
front  1891-1948  78.79-81.21    frozen
front  2371-2428  98.79-101.21   frozen
front  2851-2879  118.79-120.00  frozen

Frames at risk: rear 972, front 348.

SUGGESTION: with speeds within 90% and a shutter of up to 360 deg (1/24 s)

frame  seconds  speed   suggested   change
0      0.00     30 mph  30.6 mph    +2.0%
240    10.00    35 mph  32.375 mph  -7.5%
480    20.00    30 mph  30.6 mph    +2.0%
720    30.00    35 mph  32.375 mph  -7.5%
960    40.00    30 mph  30.6 mph    +2.0%
1200   50.00    35 mph  32.375 mph  -7.5%
1440   60.00    30 mph  30.6 mph    +2.0%
1680   70.00    35 mph  32.375 mph  -7.5%
1920   80.00    30 mph  30.6 mph    +2.0%
2160   90.00    35 mph  32.375 mph  -7.5%
2400   100.00   30 mph  30.6 mph    +2.0%
2640   110.00   35 mph  32.375 mph  -7.5%
2880   120.00   30 mph  30.6 mph    +2.0%

Keep the shutter at 180 deg (1/48 s).

With these settings, no wheel is misleading.

With these settings, no wheel is at risk.
