# Wheels That Spin Backward

Predicts where a wagon's spoked wheels will seem to freeze or turn backward on camera, suggests small changes of speed and shutter that cure it, and draws motion-blurred frames of both versions.

    stet build                                      # writes tmp/main
    tmp/main examples/wagon.scene                   # prints the report
    tmp/main examples/chase.scene --out tmp/chase   # also writes frame-00000.ppm and so on
    tmp/main examples/chase.scene --out tmp/part --first 72 --last 95

Each frame is 960 by 540 (1.5 MB), with the original on the left and the suggestion on the right. Play them at the scene's own frame rate to see the illusion.

The exit code is 0 even if misleading stretches remain. It's 1 for a mistake in the scene, 2 for a wrong option or a file that can't be read, and 3 if the output can't be written.

## A scene

    fps 24                                      # or 24000/1001
    shutter 1/48 s                              # s, ms or deg

    wheel rear 14 spokes diameter 46 in         # m, cm, mm, in or ft
    wheel front 12 spokes circumference 3 m

    at 0 s speed 0 km/h                         # m/s, km/h or mph, the same on every line
    at 2 s speed 21.6 km/h                      # the speed changes evenly between two cues
    at 5 s speed 21.6 km/h                      # the last cue ends the shot

    limit speed 12%                             # each cue's, either way; 10% if left out
    limit shutter 270 deg                       # the longest; 1.5 times yours if left out

Any number may be a decimal or a fraction, and means exactly what's written. A cue's time goes to the nearest frame, and two cues on one frame make a jump in speed.

A shot may have 20,000,000 frames at most, which is over 9 days at 24 fps. A longer one is a mistake in the scene, and the message names the first cue past the limit.

## How a wheel looks

Spokes are all alike, so the eye sees only what's left of each frame's advance after the nearest whole number of spokes. The first row that fits applies.

| Look | When | Misleading |
|-|-|-|
| stopped | it doesn't move | no |
| frozen | it advances a whole number of spokes | yes |
| blurred | while the shutter is open, it turns from 0.9 to 1.1 spokes, from 1.8 to 2.2, or 2.7 or more | no |
| backward | the next spoke falls short by less than half a gap | yes |
| flickering | it's from 9/20 to 1/2 past a whole number | yes |
| crawling | it advances more than a spoke, but is less than 1/20 past a whole number | yes |
| forward | otherwise | no |

The ranges for blurred include their ends, and leave about a tenth of the spokes' contrast, or less. Between them the spokes show again. So a ramp can go in and out of blur several times, and a longer shutter can make a wheel worse.

The search tries each cue's speed in steps of 0.5% and longer shutters in steps of 5 degrees, and the limits themselves. It never suggests a shorter shutter than yours, even where that would help, since it costs light and sharpens everything else. Each speed that it tries is rounded toward yours, to a thousandth of the unit, or finer if your own speeds are. It picks the combination with the fewest misleading frames, added up over the wheels, and of those the smallest change. A wagon that speeds up from a stop has to pass through the backward range, so some stretches often remain. They're listed under STILL MISLEADING.

## What's proved, and what's only tested

The proofs start from the shot as it was read, and end at the looks, stretches, positions and settings, before they're printed or painted. They compare the code with src/ideal.stet, which works from the distance v t + a t²/2. They cover every run that gets an answer, and don't rule out a panic, running out of memory, or a refusal while the scene is read.

Proved:
- Each frame gets one look. It's the one that the table gives for that frame's exact advance and blur, whether the speed is steady or changing.
- A frame is judged frozen exactly when the wheel advances a whole number of spokes, other than 0.
- A wheel is called blurred only if its smear misses a whole number of spokes by at most a seventh of its length. The rest of the smear evens out.
- A wheel's stretches cover every misleading frame, with its look, and no other frame. They're in order, don't overlap, and add up to its number of misleading frames.
- A suggestion keeps every speed and the shutter within the limits, and doesn't change the wheels, the frame rate or the cues' frames. A steady speed stays steady, a stop stays a stop, and a cue that isn't a stop doesn't become one.
- A suggestion is either the original, or has fewer misleading frames over all the wheels. So a shot that looks right is left alone.
- No combination of the search's steps that keeps steady speeds steady has fewer misleading frames, even on a ramp that goes in and out of blur. A cure between two steps can be missed.
- From one frame to the next, a wheel's exact position gains just the advance that its look was judged by, even across a jump in speed.
- Judging a frame and placing a wheel are exact and never give up, however many digits they take.
- Once a scene has been read, neither the search nor the report refuses it.
- Fractions are multiplied and divided exactly. Where one has to be whole, as a cue's frame does, it goes to the nearest.

Only tested:
- Reading the scene: its numbers, units, times and limits, and the reasons for refusing one. That includes which line is named, and that a shot of just 20,000,000 frames is accepted.
- Printing the report. On generated scenes, the built program's stretches, totals and suggested settings are checked against a separate model in exact fractions (test/reference.py).
- That ordinary scenes aren't refused, including those whose numbers all have a calculator's 8 digits. Some are tried with speeds of up to 19 decimal places, which have to be judged exactly or refused.
- That of equally good combinations, the suggestion is the smallest change, measured in millionths of a speed. It's compared with trying every one, on small shots.
- Turning the positions into pictures, which uses floats. The spokes of several wheels are measured on ramps and across jumps, and in both halves of the built program's frames (test/frames.py). A blurred wheel's contrast is measured at many sizes and numbers of spokes, and is at most 0.11 of a sharp one's.

Checked as it runs:
- A scene is refused, and nothing is rounded, if a setting would take more than about 18 digits. That's after units are converted, times are multiplied by the frame rate, and speeds are brought to a common denominator. The message names the line of a number to shorten.
- A shot has at most 20,000,000 frames. It's proved that no longer one gets past the check.
- A shot's cues start at frame 0 and are in order, which the proofs rely on. A scene that breaks this is refused as it's read.

The report takes about a byte of memory for each frame, and a few hundred for each stretch that it lists. On four cores, the report for an hour with four wheels and 60 changes of speed takes about 10 seconds, and the longest shot with four wheels and two ramps about 30.
