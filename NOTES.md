# Notes

## Open questions about the spec
- "A decimal of up to 18 digits" is taken to count the digits on both sides of the point, apart from a lone 0 before it, so that it can be typed back in. So 1/524288, which has 19 places but 14 significant digits, stays a fraction. Should leading zeros be free?

## Rules that must always hold
1. A wheel that advances a whole number of spokes per frame is reported as frozen, however blurred it is, and no rounding changes which way a wheel is said to turn.
2. Every misleading frame is in a listed stretch, before the suggestion and after it, and no other frame is. The suggestion has the lowest score that the search's steps and rule 11 allow, also on a ramp that goes in and out of blur, unless that would break rule 4. A misleading frame scores 2 and one at risk 1, so without a drift that's the fewest misleading frames.
3. A suggestion stays within my limits, and changes nothing but speeds and the shutter.
4. A suggestion is either my own shot or has a lower score, over all the wheels. It never has more than a quarter more misleading frames than my shot. So if my shot has no misleading frame, neither has the suggestion, and if none is at risk either, it's left alone.
5. The frames show what the report says: a frozen wheel stands still, a backward one slips back, and a blurred one shows no more than a faint trace of its spokes.
6. A scene that can't be worked out exactly is refused with the reason and the line of a number to shorten, and never guessed at.
7. With a drift, a frame that's listed as neither misleading nor at risk looks right at every speed within the drift, and each one at risk really can mislead.
8. No steady speed from a row's slowest to its fastest, under SAFE SPEEDS, misleads on any wheel.
9. With a speedometer, every speed in a suggestion is either my own for that cue or a multiple of the step.
10. What the report and the frames show of the suggestion is true of its speeds just as the report prints them. A frame's caption may round a speed to hundredths.
11. A suggestion never slows down where I speed up, or speeds up where I slow down, even in a jump. Either may level off.
12. No suggestion gets worse, or becomes a larger change, for the sake of a quicker answer.

## Other rules
- A frame's look is about the turn from that frame to the next, and frames count from 0.
- A shutter opens as its frame starts, and the whole shot has one shutter setting.
- The margin is 1/20 of a spoke, so a wheel that nearly freezes, or nearly reverses, is misleading too.
- A spoke is where it is when the shutter opens, in both the report and rule 5. So just before a jump in speed, the middle of even a frozen wheel's smear can shift.
- Pi is 355/113. A circumference is used as it's written.
- If a time and the frame rate have too many digits together, the line of the longer is named, or the time's if they're as long. If the speeds do, it's the finest speed's, or that of one that's huge.
- A time that has too many digits even to be read is refused for that, and not for the shot's length.
- Speeds can't be negative, so a wagon that backs up is entered by its speed alone.
- A suggestion keeps a stop a stop, and a steady speed steady. A moving wagon never stops, since the speed limit has to be below 100%.
- A shutter limit below the scene's own shutter is refused.
- Each cue moves by itself, apart from steady speeds and rule 11, so one may move by 10% more than the next.
- In sizing a change, 5 degrees of shutter counts the same as 1% of one cue's speed, and a part of either counts in proportion.
- Only the total counts, so a suggestion may spoil a few frames, or one wheel, to cure more, as far as rule 4 allows. Those are listed too.
- Cues keep their times, so a change of speed also changes how far the wagon goes.
- Suggested speeds are printed exactly, in thousandths of the scene's unit, or finer if its own speeds are. So a limit that falls between two isn't quite reached.
- A number with up to six places is printed as a decimal even if it has more than 18 digits. A shutter's time in seconds is a fraction beyond six places.
- A speedometer's marks start at 0. Its step may be a fraction such as 1/8, and may be so large that no mark is within the limit, which leaves only the shutter to change.
- The speed limit wins over a mark. One that's past the limit isn't tried, and no other is tried in its place.
- A speed of mine that's between marks isn't moved onto one unless that lowers the score.
- A drift of 0% is still a drift. Nothing is at risk, but the report has AT RISK and SAFE SPEEDS.
- A run of frames at risk goes on across cues and jumps, and whatever its frames look like as planned.
- SAFE SPEEDS goes by the suggested speeds, so a ramp whose two ends are moved to the same speed gets a row.
- In a frame's label, a wheel's name is cut to 24 bytes, or to 21 beside "at risk".
- Wheels are drawn from left to right in the scene's order, to scale, and roll to the right. Their names have to differ.
- Frames of the same name are replaced. Other frames in the folder are kept, with a warning.
