ORIGINAL: 24 frames at 24 fps, shutter 180 deg (1/48 s)

No wheel is misleading, so nothing needs to change.
