# Wheels That Spin Backward

Predicts where a wagon's spoked wheels will seem to freeze or turn backward on camera, suggests small changes of speed and shutter that cure it, and draws motion-blurred frames of both versions.

    stet build                                      # writes tmp/main
    tmp/main examples/wagon.scene                   # prints the report
    tmp/main examples/chase.scene --out tmp/chase   # also writes frame-00000.ppm and so on
    tmp/main examples/chase.scene --out tmp/part --first 72 --last 95

Each frame is 960 by 540 (1.5 MB), with the original on the left and the suggestion on the right. Play them at the scene's own frame rate to see the illusion.

The exit code is 0 even if misleading stretches remain. It's 1 for a mistake in the scene, 2 for a wrong option or a file that can't be read, and 3 if the output can't be written.

## A scene

    fps 24                                      # or 24000/1001
    shutter 1/48 s                              # s, ms or deg

    wheel rear 14 spokes diameter 46 in         # m, cm, mm, in or ft
    wheel front 12 spokes circumference 3 m

    at 0 s speed 0 km/h                         # m/s, km/h or mph, the same on every line
    at 2 s speed 21.6 km/h                      # the speed changes evenly between two cues
    at 5 s speed 21.6 km/h                      # the last cue ends the shot

    limit speed 12%                             # each cue's, either way; 10% if left out
    limit shutter 270 deg                       # the longest; 1.5 times yours if left out

Any number may be a decimal or a fraction, and means exactly what's written. A cue's time goes to the nearest frame, and two cues on one frame make a jump in speed.

## How a wheel looks

Spokes are all alike, so the eye sees only what's left of each frame's advance after the nearest whole number of spokes. The first row that fits applies.

| Look | When | Misleading |
|-|-|-|
| stopped | it doesn't move | no |
| frozen | it advances a whole number of spokes | yes |
| blurred | it turns a spoke or more while the shutter is open | no |
| backward | the next spoke falls short by less than half a gap | yes |
| flickering | it's from 9/20 to 1/2 past a whole number | yes |
| crawling | it advances more than a spoke, but is less than 1/20 past a whole number | yes |
| forward | otherwise | no |

The search tries each cue's speed in steps of 0.5% and longer shutters in steps of 5 degrees, and the limits themselves. It picks the combination with the fewest misleading frames, added up over the wheels, and of those the smallest change. A wagon that speeds up from a stop has to pass through the backward range, so some stretches often remain. They're listed under STILL MISLEADING.

## What's proved, and what's only tested

Proved, for any shot that isn't refused for having too many digits:
- At a steady speed, a wheel that advances a whole number of spokes per frame is judged frozen.
- Given a frame's advance and blur, it's judged stopped, frozen, blurred or backward exactly when the table says so. One that's judged forward is neither flickering nor crawling.
- Given each frame's look, the stretches cover every misleading frame, with that look, and no other frame.
- A suggestion keeps every speed and the shutter within the limits, and doesn't change the wheels, the frame rate or the cues' frames.

Only tested:
- Reading the scene, working out the advance and blur in general, and printing the report. The built program's stretches and suggested settings are checked against a separate model in exact fractions.
- That the suggestion is the best of the combinations tried, and never worse than the original. It's compared with trying every one, on small shots.
- That the spokes in the pictures move as the report says. Positions are exact, but painting uses floats.

Checked as it runs: if an exact number would be too long (about 36 digits, or 18 in the scene itself), the scene is refused and nothing is rounded.

A shot's length has no limit but memory, of which a day's footage takes up to a few hundred MB. Running out ends the command with exit code 102. On four cores, the report for an hour with four wheels and 60 changes of speed takes about 4 seconds.
