# Reviews

## 2027-01-07, at 8862940

I found no wrong answer in a report, no panic and no lost data. There's one bug of speed.

### What I tried
- About 9,000 generated short scenes, in every unit, with and without a drift and a speedometer. Their stretches were compared with my own model in fractions, and their suggestions with the limits and the marks. About 5,000 had a SUGGESTION, which was typed back in and gave the same stretches and runs at risk. I didn't model frames at risk or safe speeds, which are proved.
- About 4,000 scenes with huge, tiny or very long numbers, each with one frame drawn. All got a report or a refusal, but for four that I stopped after 10 seconds: three with a speed limit of nearly 100%, and one at millions of frames a second.
- Steps that are 0, negative, too fine, huge, in the wrong unit, or just on the limit. Wheels named as keywords, in other alphabets or with control characters.
- A scene that's empty, cut short, doubled, not UTF-8, or reached through a link. The report piped back in. A full disk for the report, a link in place of a frame, and two runs into one folder.
- An hour with four wheels (14 s, or 43 s with a drift), the longest shot with a drift and a speedometer (30 s), many cues, and wide limits. I looked at three frames by eye.

### Bug: a wide speed limit takes minutes to find a small cure

    fps 24
    shutter 180 deg
    wheel rear 14 spokes diameter 54 in
    wheel front 12 spokes diameter 42 in
    drift 2%
    limit shutter 360 deg
    limit speed 90%
    at 0 s speed 30 mph
    at 10 s speed 35 mph
    at 20 s speed 30 mph

and so on, between 35 and 30 mph every 10 s, to `at 120 s speed 30 mph`.

- **Right:** a report in seconds. It's a shot of two minutes, and changes of +2% and -7.5% cure it completely. With `limit speed 10%` the program finds them in 2 s.
- **Seen:** 176 s on four cores, with nothing printed meanwhile, for the same report apart from the limit in the heading. At 50% it takes 42 s. Widening the limits is the natural thing to try when stretches remain, and README.md's times don't warn of it.
- **Also slow:** one ramp from 5 to 30 mph in 20 s, with four wheels and limits of 99% and 360 deg, takes 56 s, or 215 s with a drift of 2%. Ten minutes with two wheels, a random speed from 5 to 40 mph each second and a limit of 20% take 71 s, or 229 s with the drift. I don't know how fast these two could be.

### For the owner to decide
README.md or NOTES.md names the first three, so I don't count them as bugs. Each scene has `fps 24`, `shutter 180 deg` and a steady speed for 2 s.

1. **A frame's caption can show a speed that undoes the cure.** Take `wheel front 12 spokes diameter 44 in` at 12 km/h, with `speedometer 0.125 km/h`. The report suggests 11.375 km/h. The frame reads "11.38 KM/H" and "FORWARD", but 11.38 isn't a mark, and at that speed all 48 frames flicker. If rule 10's "as they're printed" includes the caption, this breaks it. It's rare: one of 4,000 such scenes.
2. **A mark that cures the shot, within the limit, can go untried.** Take `wheel rear 14 spokes diameter 51 in` and `wheel front 12 spokes diameter 35 in` at 56 km/h, with `speedometer 0.1 km/h` and `limit shutter 180 deg`. The report says "None of the changes that were tried helps", and leaves 48 frames backward. But 61.4 km/h (+9.6%) cures them all. The ticket asks for just these speeds to be tried. Should every mark within the limit be?
3. **A cure whose mark is just past the limit isn't mentioned.** Take `wheel rear 14 spokes circumference 3.68 m` and `wheel front 12 spokes circumference 3 m` at 21.6 km/h, with `speedometer 1 km/h`. The suggestion is 23 km/h, where the rear wheel crawls throughout. The ticket's rounding would also try 24 km/h (+11.1%), which cures both. Keeping to the limit follows SPEC.md, but the user gets no hint.
4. **Frames' names stop sorting in order at 100,000.** `--first 99999 --last 100000` writes frame-100000.ppm, which sorts before frame-99999.ppm. A movie made from `*.ppm` would be out of order there, 69 minutes into a shot.
5. **Names outside ASCII are drawn as question marks.** Wheels named задняя and передн are both labeled "??????" in the frames. The report has them right.

## 2027-01-07, at e709b3e

A second look, where the first didn't go. I too found no wrong answer, no panic and no lost data. There's a second bug of speed. The code hasn't changed, so everything above is still open.

### What I tried
- The frames' pixels, for 1,000 generated scenes with one to three wheels of 3 to 36 spokes, at 16 to 120 fps, with and without a drift and a speedometer. In both halves of two frames each, I read the caption's speed and shutter, the looks on the labels and the spokes' angles, and in one of them the timelines. All agreed with the report and with my own model. The spokes were within 1/200 of a gap.
- By eye: eight wheels, wheels of 1, 2 and 72 spokes, a jump, and the longest shot's last frame.
- Options in any order and spelling. An output folder that's a link, a file, oddly named, or has a folder in a frame's place. A scene from a pipe. A run that's killed and started again, and part of a shot against the whole.
- Other line endings, tabs, UTF-16, and numbers written as `21,6`, `3 1/2`, `0:02` or `2e0`. None of those numbers is misread.
- Schedules as a spreadsheet would give them, with a cue on every frame or speeds of 17 digits. A shot of a minute or two takes under 4 s.
- 8,500 ordinary two-wheel shots of 4 s, to see what the rules about suggestions permit.

### Bug: a shot that's already right takes minutes to be left alone

    fps 24
    shutter 180 deg
    wheel rear 14 spokes diameter 54 in
    wheel front 12 spokes diameter 42 in
    drift 1%
    limit speed 50%
    limit shutter 360 deg
    at 0 s speed 30 km/h
    at 5 s speed 31 km/h
    at 10 s speed 30 km/h

and so on, between 31 and 30 km/h every 5 s, to `at 600 s speed 30 km/h`.

- **Right:** the report at once. No frame misleads or is at risk, so by rule 4 the shot is left alone whatever the limits are. With `limit speed 0%` and `limit shutter 180 deg`, the answer takes under 0.1 s.
- **Seen:** 146 s and 188 s in two runs on four cores, with nothing printed meanwhile, to say "No wheel is at risk, so nothing needs to change." It takes 62 s with a limit of 30%, 67 s at 50% without the drift, and 1 s with the default limits.
- It's akin to the first review's bug, but here there's no cure to find, so check a fix against both.

### For the owner to decide
README.md or NOTES.md allows the first three, so I don't count them as bugs, and the fourth is exact. Each scene has `fps 24`, a rear wheel of 14 spokes and a front one of 12, and the default limits.

1. **With a drift, a suggestion can make a nearly clean shot mislead for most of its length.** Take diameters of 45 and 44 in, `shutter 360 deg`, `drift 5%`, and 60 to 62 km/h in 4 s. Just 3 of the 96 frames mislead. In the suggestion 80 do, on the rear wheel, which had none. It wins because the frames at risk fall from 189 to 16. The frames are listed, but nothing says that it's worse as planned. Of about 5,200 such shots that needed a change, 7 came out with more misleading frames. Should a suggestion ever add to them?
2. **A suggested schedule may be one that nobody can drive, or may turn speeding up into slowing down.** Take diameters of 54 and 42 in, `shutter 180 deg`, and an even ramp from 0 to 30 km/h in 10 s, written with a cue on every frame. The suggestion zigzags from frame to frame, and goes from 25.25 to 27.912 km/h between frames 202 and 203, which is 1.8 g. With just two cues, diameters of 47 and 43 in and 60 to 62 km/h in 4 s, it's 56.7 down to 56.42 km/h. About one in ten of the gentle ramps that needed a change was reversed like that.
3. **A cure by a slightly shorter shutter isn't mentioned.** Take diameters of 54 and 38 in, `shutter 270 deg`, and a steady 36 km/h for 4 s. The report says "None of the changes that were tried helps", and leaves all 96 frames backward. At 240 deg nothing misleads. The heading's "a shutter of up to 360 deg" reads as if 240 had been tried.
4. **A speed with more than six decimal places is printed as a long fraction.** Take circumferences of 3.68 and 3 m, `shutter 180 deg`, `drift 3%`, and a steady 6.7055556 m/s for 2 s. The report gives that as "16763889/2500000 m/s", and suggests "8549583/1250000 m/s". With `speedometer 0.1 m/s` it suggests 6.9 m/s, but SAFE SPEEDS still tells the driver to stay between "6.624 m/s" and "21749999/2500000 m/s". All three have exact decimals of seven places.
