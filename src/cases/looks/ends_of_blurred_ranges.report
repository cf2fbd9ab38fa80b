ORIGINAL: 264 frames at 24 fps, shutter 112.5 deg (1/76.8 s)

wheel  frames   seconds     looks     spokes per frame  seen as
rear   0-23     0.00-1.00   backward  2879/1000         -121/1000
rear   48-71    2.00-3.00   frozen    3                 0
rear   96-143   4.00-6.00   backward  3.521 to 5.759    -0.241 to -0.479
rear   192-215  8.00-9.00   crawling  7041/1000         41/1000
rear   216-239  9.00-10.00  backward  8639/1000         -361/1000

Misleading frames: rear 144.

SUGGESTION: with speeds within 0% and a shutter of up to 112.5 deg (1/76.8 s)

None of the changes that were tried helps.

STILL MISLEADING

wheel  frames   seconds     looks     spokes per frame  seen as
rear   0-23     0.00-1.00   backward  2879/1000         -121/1000
rear   48-71    2.00-3.00   frozen    3                 0
rear   96-143   4.00-6.00   backward  3.521 to 5.759    -0.241 to -0.479
rear   192-215  8.00-9.00   crawling  7041/1000         41/1000
rear   216-239  9.00-10.00  backward  8639/1000         -361/1000

Misleading frames: rear 144.
