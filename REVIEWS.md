# Reviews

## 2027-01-07, at 8862940

I found no wrong answer in a report, no panic and no lost data. There's one bug of speed.

### What I tried
- About 9,000 generated short scenes, in every unit, with and without a drift and a speedometer. Their stretches were compared with my own model in fractions, and their suggestions with the limits and the marks. About 5,000 had a SUGGESTION, which was typed back in and gave the same stretches and runs at risk. I didn't model frames at risk or safe speeds, which are proved.
- About 4,000 scenes with huge, tiny or very long numbers, each with one frame drawn. All got a report or a refusal, but for four that I stopped after 10 seconds: three with a speed limit of nearly 100%, and one at millions of frames a second.
- Steps that are 0, negative, too fine, huge, in the wrong unit, or just on the limit. Wheels named as keywords, in other alphabets or with control characters.
- A scene that's empty, cut short, doubled, not UTF-8, or reached through a link. The report piped back in. A full disk for the report, a link in place of a frame, and two runs into one folder.
- An hour with four wheels (14 s, or 43 s with a drift), the longest shot with a drift and a speedometer (30 s), many cues, and wide limits. I looked at three frames by eye.

### Bug: a wide speed limit takes minutes to find a small cure

    fps 24
    shutter 180 deg
    wheel rear 14 spokes diameter 54 in
    wheel front 12 spokes diameter 42 in
    drift 2%
    limit shutter 360 deg
    limit speed 90%
    at 0 s speed 30 mph
    at 10 s speed 35 mph
    at 20 s speed 30 mph

and so on, between 35 and 30 mph every 10 s, to `at 120 s speed 30 mph`.

- **Right:** a report in seconds. It's a shot of two minutes, and changes of +2% and -7.5% cure it completely. With `limit speed 10%` the program finds them in 2 s.
- **Seen:** 176 s on four cores, with nothing printed meanwhile, for the same report apart from the limit in the heading. At 50% it takes 42 s. Widening the limits is the natural thing to try when stretches remain, and README.md's times don't warn of it.
- **Also slow:** one ramp from 5 to 30 mph in 20 s, with four wheels and limits of 99% and 360 deg, takes 56 s, or 215 s with a drift of 2%. Ten minutes with two wheels, a random speed from 5 to 40 mph each second and a limit of 20% take 71 s, or 229 s with the drift. I don't know how fast these two could be.

### For the owner to decide
README.md or NOTES.md names the first three, so I don't count them as bugs. Each scene has `fps 24`, `shutter 180 deg` and a steady speed for 2 s.

1. **A frame's caption can show a speed that undoes the cure.** Take `wheel front 12 spokes diameter 44 in` at 12 km/h, with `speedometer 0.125 km/h`. The report suggests 11.375 km/h. The frame reads "11.38 KM/H" and "FORWARD", but 11.38 isn't a mark, and at that speed all 48 frames flicker. If rule 10's "as they're printed" includes the caption, this breaks it. It's rare: one of 4,000 such scenes.
2. **A mark that cures the shot, within the limit, can go untried.** Take `wheel rear 14 spokes diameter 51 in` and `wheel front 12 spokes diameter 35 in` at 56 km/h, with `speedometer 0.1 km/h` and `limit shutter 180 deg`. The report says "None of the changes that were tried helps", and leaves 48 frames backward. But 61.4 km/h (+9.6%) cures them all. The ticket asks for just these speeds to be tried. Should every mark within the limit be?
3. **A cure whose mark is just past the limit isn't mentioned.** Take `wheel rear 14 spokes circumference 3.68 m` and `wheel front 12 spokes circumference 3 m` at 21.6 km/h, with `speedometer 1 km/h`. The suggestion is 23 km/h, where the rear wheel crawls throughout. The ticket's rounding would also try 24 km/h (+11.1%), which cures both. Keeping to the limit follows SPEC.md, but the user gets no hint.
4. **Frames' names stop sorting in order at 100,000.** `--first 99999 --last 100000` writes frame-100000.ppm, which sorts before frame-99999.ppm. A movie made from `*.ppm` would be out of order there, 69 minutes into a shot.
5. **Names outside ASCII are drawn as question marks.** Wheels named задняя and передн are both labeled "??????" in the frames. The report has them right.
