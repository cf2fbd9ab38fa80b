# Wheels That Spin Backward

On camera, a wagon's spoked wheels can seem to freeze or turn backward, because each frame catches the next spoke near the last one's place. This command tells a filmmaker where that will happen in a shot, and suggests small changes of speed and shutter that cure it. It can also draw motion-blurred frames of both versions.

## A first shot

You describe a shot in a text file called a scene. This one is examples/wagon.scene:

    # A wagon crosses the plain at a steady trot.
    fps 24
    shutter 1/48 s

    wheel rear 14 spokes circumference 3.68 m
    wheel front 12 spokes circumference 3 m

    at 0 s speed 21.6 km/h
    at 2 s speed 21.6 km/h

    limit speed 12%
    limit shutter 270 deg

Build the program, and give it the scene:

    stet build
    tmp/main examples/wagon.scene

It prints this report:

    ORIGINAL: 48 frames at 24 fps, shutter 180 deg (1/48 s)

    wheel  frames  seconds    looks     spokes per frame  seen as
    rear   0-47    0.00-2.00  backward  175/184           -9/184
    front  0-47    0.00-2.00  frozen    1                 0

    Misleading frames: rear 48, front 48.

    SUGGESTION: with speeds within 12% and a shutter of up to 270 deg (1/32 s)

    frame  seconds  speed      suggested    change
    0      0.00     21.6 km/h  23.868 km/h  +10.5%
    48     2.00     21.6 km/h  23.868 km/h  +10.5%

    Keep the shutter at 180 deg (1/48 s).

    With these settings, no wheel is misleading.

## Reading the report

ORIGINAL is the shot as you planned it. Each row is a **stretch** of frames in which one wheel misleads the eye. Frames count from 0, and a frame's look is about the turn from that frame to the next.

"Spokes per frame" is how far the wheel really turns, and "seen as" is how far it seems to. The rear wheel turns 175/184 of the gap between two spokes, so each spoke stops just short of the next one's place, and the wheel seems to slip back by 9/184. The front wheel turns exactly one gap, so it looks frozen.

SUGGESTION gives a speed for each `at` line of the scene, and a shutter, all within your limits. Here the cure is to drive 10.5% faster. The settings are exact, so you can type them back into the scene.

The last line says that nothing misleads any more. Where the suggestion can't cure everything, the stretches that remain are listed under STILL MISLEADING. A wagon that speeds up from a stop has to pass through the backward range, so that's common, and examples/chase.scene shows it. If nothing is wrong with your shot, the report says so and has no suggestion.

The exit code is 0 even if misleading stretches remain. It's 1 for a mistake in the scene, 2 for a wrong option or a file that can't be read, and 3 if the output can't be written.

## Drawing the frames

With `--out`, the command also writes frame-00000.ppm and so on into a folder. `--first` and `--last` choose a part of the shot.

    tmp/main examples/chase.scene --out tmp/chase
    tmp/main examples/chase.scene --out tmp/part --first 72 --last 95

Each frame is 960 by 540 (1.5 MB), with the original on the left and the suggestion on the right. Play them at the scene's own frame rate to see the illusion.

## Writing a scene

These are all the kinds of line. Each `at` line is a **cue**, and anything after a `#` is a comment.

    fps 24                                      # or 24000/1001
    shutter 1/48 s                              # s, ms or deg

    wheel rear 14 spokes diameter 46 in         # m, cm, mm, in or ft
    wheel front 12 spokes circumference 3 m

    at 0 s speed 0 km/h                         # m/s, km/h or mph, the same on every line
    at 2 s speed 21.6 km/h                      # the speed changes evenly between two cues
    at 5 s speed 21.6 km/h                      # the last cue ends the shot

    limit speed 12%                             # each cue's, either way; 10% if left out
    limit shutter 270 deg                       # the longest; 1.5 times yours if left out
    drift 2%                                    # how far the real speed may be off; optional
    speedometer 0.5 km/h                        # the step between its marks; optional

Any number may be a decimal or a fraction, and means exactly what's written. The report gives a speed, frame rate, shutter angle or percentage as a decimal if it has an exact one of up to 18 digits. None of your settings is rounded, so 20/3 stays a fraction. A cue's time goes to the nearest frame, and two cues on one frame make a jump in speed.

A shot may have 20,000,000 frames at most, which is over 9 days at 24 fps. A longer one is a mistake in the scene, and the message names the first cue past the limit.

## How a wheel looks

Spokes are all alike, so the eye sees only what's left of each frame's advance after the nearest whole number of spokes. The first row that fits applies.

| Look | When | Misleading |
|-|-|-|
| stopped | it doesn't move | no |
| frozen | it advances a whole number of spokes | yes |
| blurred | while the shutter is open, it turns from 0.9 to 1.1 spokes, from 1.8 to 2.2, or 2.7 or more | no |
| backward | the next spoke falls short by less than half a gap | yes |
| flickering | it's from 9/20 to 1/2 past a whole number | yes |
| crawling | it advances more than a spoke, but is less than 1/20 past a whole number | yes |
| forward | otherwise | no |

The ranges for blurred include their ends, and leave about a tenth of the spokes' contrast, or less. Between them the spokes show again. So a ramp can go in and out of blur several times, and a longer shutter can make a wheel worse.

## Drift

No driver holds a speed exactly. With `drift 2%`, the real speed may be off by 2% either way. A drift is from 0 to below 100%.

A wheel's frame is **at risk** if it isn't misleading as planned, but would be if its speed were multiplied by some factor within the drift, ends included. So a blurred wheel that could reach a whole number of spokes is at risk of freezing. AT RISK and STILL AT RISK list each wheel's runs of such frames, with every misleading look that they could take.

SAFE SPEEDS is for the driver. For each steady speed above 0 in the suggestion, or in your shot if nothing changes, it gives the unbroken range of speeds around it at which no wheel misleads. The ends are rounded inward, as finely as suggested speeds are, and neither the drift nor the speed limit bounds them. They're "none" if the speed itself misleads.

Wheels are drawn at the planned speed. A frame at risk says so after its look, and is orange on the timeline. Where frames share a column, a misleading one wins, and then one at risk.

## A speedometer

No speedometer shows 23.868 km/h, and rounding it by hand can undo the cure. With `speedometer 0.5 km/h`, every suggested speed is either your own for that cue or a multiple of 0.5 km/h. The step is above 0, is a whole number of thousandths, and is in the cues' unit.

Your own speeds needn't be on a mark, and the slowest and fastest under SAFE SPEEDS aren't rounded to one.

## How a suggestion is picked

The search tries each cue's speed in steps of 0.5%, longer shutters in steps of 5 degrees, and the limits themselves. It never suggests a shorter shutter than yours, even where that would help, since it costs light and sharpens everything else. Each speed that it tries is rounded toward yours, to a thousandth of the unit, or finer if your own speeds are.

A steady speed stays steady, and a stop stays a stop. Where your speed rises from one cue to the next, even in a jump, the suggested speed never falls, and where yours falls, it never rises. Either may level off.

Without a drift, the search picks the combination with the fewest misleading frames, added up over the wheels, and of those the smallest change.

With a drift, it scores 2 for a misleading frame and 1 for one at risk, and picks the lowest score, and of those the smallest change. So it may change a shot that looks right, or add a misleading frame to make three others safe. But if your shot has no misleading frame, neither has the suggestion. The speed limit bounds the suggested speed, and drift may go past it.

That pick is dropped if it has more than a quarter more misleading frames than your shot, over all the wheels. In its place comes the combination with the fewest misleading frames, then the fewest at risk, then the smallest change. If that one doesn't lower your score, your shot stays as it is.

With a speedometer, each speed that the search would try, other than yours, is rounded to the nearest mark before it's judged, and one that's just halfway goes toward yours. A mark that's past the speed limit is left out. The search then picks as usual, and measures a change from your speed to the mark. So a step that's finer than 0.5% of the speed has marks that aren't tried.

## Known limits

- A suggestion may change speed steeply between close cues, since each cue moves by itself and nothing bounds the acceleration. With a cue on every frame, it can ask for 10% more speed in a single frame, which no driver could give.
- The frames' names stop sorting in order at 100,000, since frame-100000.ppm comes before frame-99999.ppm. That's 69 minutes into a shot at 24 fps, and a movie made from `*.ppm` would be out of order there.
- A wheel's name outside ASCII is drawn as question marks in the frames. The report has it right.

## What's proved, and what's only tested

The proofs cover what's worked out after the scene is read, and before it's printed or painted. They compare the code with src/ideal.stet, which works from the distance v t + a t²/2, and with src/promises.stet, which says what a right suggestion is. They hold whenever there's an answer, but don't rule out a panic, a long wait, running out of memory, or a refusal while the scene is read.

Below, a wheel's advance is its turn from one frame to the next, and its smear is its turn while the shutter is open. A stretch is a row of misleading frames in the report, and a run is a row of frames at risk.

These are proved:
- Each frame gets one look. It's the one that the table gives for that frame's exact advance and blur, whether the speed is steady or changing.
- A frame is judged frozen exactly when the wheel advances a whole number of spokes, other than 0.
- A wheel is called blurred only if its smear misses a whole number of spokes by at most a seventh of its length. The rest of the smear evens out.
- A wheel's stretches cover every misleading frame, with its look, and no other frame. They're in order, don't overlap, and add up to its number of misleading frames.
- A wheel's runs cover every frame at risk, and no other. So a frame that's in neither a stretch nor a run looks right at every speed within the drift, and one that's in a run really can mislead. A stop is never at risk.
- The runs are in order, don't touch, and add up to the wheel's number of frames at risk. A run's looks are just the misleading ones that some frame of it could take.
- No steady speed in a range of safe speeds misleads on any wheel, even between two thousandths. Each end is as far out as rounding inward allows. The range is "none" exactly when the speed itself misleads.
- A suggestion keeps every speed and the shutter within the limits, and doesn't change the wheels, the frame rate, the drift or the cues' frames. A steady speed stays steady, a stop stays a stop, and a cue that isn't a stop doesn't become one.
- A suggestion never slows down from one cue to the next where you speed up, or speeds up where you slow down.
- With a speedometer, each suggested speed is your own or a multiple of the step. One that's changed is the mark nearest to a speed that the search would try without it, with a tie going toward yours.
- A suggestion is either the original, or has a lower score over all the wheels, which without a drift means fewer misleading frames. So a shot with nothing misleading or at risk is left alone, and no other speed or shutter is tried for it.
- A suggestion never has more than a quarter more misleading frames than the original. So if a shot has none, neither has its suggestion.
- The suggestion has the lowest score of all the combinations that are tried, unless one with that score has over a quarter more misleading frames. Then it may instead be one with the fewest misleading frames, and of those the fewest at risk, or the original if that doesn't lower the score. A combination isn't tried if it makes a steady speed unsteady, reverses a change of speed, or makes a shot that looks right mislead. A cure at a speed or shutter that isn't tried can be missed, even on a speedometer's mark within the limit.
- From one frame to the next, a wheel's exact position gains just the advance that its look was judged by, even across a jump in speed.
- Judging a frame and placing a wheel are exact and never give up, however many digits they take.
- Once a scene has been read, neither the search nor the report refuses it.
- Fractions are multiplied and divided exactly.

These are only tested:
- The scene's numbers, units, times, limits and speedometer are read rightly, and a wrong scene is refused with its reason. That includes that a cue's time goes to the nearest frame, which line is named, and that a shot of just 20,000,000 frames is accepted.
- The report is printed rightly, including which numbers are decimals, the order of a run's looks and which speeds get a row under SAFE SPEEDS. Whole reports are compared with those in src/cases. On generated scenes, the built program's stretches, runs, totals, suggested settings and safe speeds are checked against a separate model in exact fractions (test/reference.py).
- The report and the frames are true of a speedometer's speeds as the report prints them. The model judges the printed speeds, and tries every combination on short shots. One suggestion is typed back in, and its frame is compared. A frame's caption rounds the speed to hundredths, which can undo a cure, so take speeds from the report.
- Ordinary scenes aren't refused, including those whose numbers all have a calculator's 8 digits. Some are tried with speeds of up to 19 decimal places, which have to be judged exactly or refused.
- Of equally good combinations, the suggestion is the smallest change, measured in millionths of a speed. It's compared with trying every one, on small shots.
- The search finds a small cure quickly. Generated shots that small changes cure are run again with wide limits, and have to be cured in seconds, by no larger a change (test/wide_limits.py).
- The labels and timelines show each wheel's looks, and mark the frames at risk.
- The pictures, which are drawn with floats, show the wheels where they are. The spokes of several wheels are measured on ramps and across jumps, and in both halves of the built program's frames (test/frames.py). A blurred wheel's contrast is measured at many sizes and numbers of spokes, and is at most 0.11 of a sharp one's.

These are checked as the program runs:
- A scene is refused, and nothing is rounded, if a setting would take more than about 18 digits. That's after units are converted, times are multiplied by the frame rate, and speeds are brought to a common denominator. The message names the line of a number to shorten.
- A shot has at most 20,000,000 frames. It's proved that no longer one gets past the check.
- A shot's cues start at frame 0 and are in order, which the proofs rely on. A scene that breaks this is refused as it's read.

## Time and memory

The report takes about a byte of memory for each frame, or two with a drift, and a few hundred for each stretch or run that it lists. On four cores, the report for an hour with four wheels and 60 changes of speed takes about 6 seconds, and the longest shot with four wheels and two ramps about 25. With a drift, a long shot takes up to about four times as long.

Wide limits cost no time if nothing misleads or is at risk, and little if small changes cure the shot completely. Two minutes with two wheels, 13 cues and a drift take 0.2 seconds with limits of 90% and 360 deg. With a cue every second, most such shots take a second or so, and the slowest that was found took 10.

**Where stretches or frames at risk remain, wide limits can still be slow.** If those two minutes start from a stop, they take 1.5 seconds with a speed limit of 10%, 23 with 50% and 63 with 80%. Nothing is printed meanwhile.
