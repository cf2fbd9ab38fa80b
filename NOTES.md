# Notes

There are no open questions about the spec.

## Rules that must always hold
1. A wheel that advances a whole number of spokes per frame is reported as frozen, however blurred it is, and no rounding changes which way a wheel is said to turn.
2. Every misleading frame is in a listed stretch, before the suggestion and after it, and no other frame is. With a drift, a frame that's listed as neither misleading nor at risk looks right at every speed within the drift, and each one at risk really can mislead.
3. No steady speed from a row's slowest to its fastest, under SAFE SPEEDS, misleads on any wheel.
4. A suggestion stays within my limits, and changes nothing but speeds and the shutter. With a speedometer, each of its speeds is either my own for that cue or a multiple of the step.
5. A suggestion never slows down where I speed up, or speeds up where I slow down, even in a jump. Either may level off.
6. A suggestion is either my own shot or has a lower score over all the wheels, where a misleading frame scores 2 and one at risk 1. It never has more than a quarter more misleading frames than my shot. So if my shot has no misleading frame, neither has the suggestion, and if none is at risk either, it's left alone.
7. A suggestion has the lowest score that the search's steps and rule 5 allow, unless that would break rule 6. It never gets worse, or becomes a larger change, for the sake of a quicker answer.
8. The frames show what the report says, and both are true of a suggestion's speeds just as the report prints them. A frozen wheel stands still, a backward one slips back, and a blurred one shows no more than a faint trace of its spokes. A frame's caption may round a speed to hundredths.
9. A scene that can't be worked out exactly is refused with the reason and the line of a number to shorten, and never guessed at.

## Other rules
Reading a scene:
- Pi is 355/113. A circumference is used as it's written.
- Speeds can't be negative, so a wagon that backs up is entered by its speed alone.
- Two wheels can't have the same name.
- The speed limit has to be below 100%, and the shutter limit can't be below the scene's own shutter.
- If a time and the frame rate have too many digits together, the line of the one with more is named, or the time's if they have as many. If the speeds do, it's the finest speed's, or that of one that's huge.
- A time that has too many digits even to be read is refused for that, and not for the shot's length.

Judging a shot:
- A shutter opens as its frame starts, and the whole shot has one shutter setting.
- A spoke is where it is when the shutter opens, in both the report and rule 8. So just before a jump in speed, the middle of even a frozen wheel's smear can shift.
- A run of frames at risk goes on across cues and jumps, and whatever its frames look like as planned.
- A drift of 0% is still a drift. Nothing is at risk, but the report has AT RISK and SAFE SPEEDS.

Suggesting a change:
- In sizing a change, 5 degrees of shutter counts the same as 1% of one cue's speed, and a part of either counts in proportion.
- Only the total counts, so a suggestion may spoil a few frames, or one wheel, to cure more, as far as rule 6 allows.
- Cues keep their times, so a change of speed also changes how far the wagon goes.
- A speedometer's step may be so large that no mark is within the limit, which leaves only the shutter to change.

Printing and drawing:
- A decimal's 18 digits are counted on both sides of the point, apart from a lone 0, so 1/524288 stays a fraction. But up to six places are always allowed, and a shutter's time in seconds gets no more than six.
- Wheels are drawn from left to right in the scene's order, to scale, and roll to the right.
- In a frame's label, a wheel's name is cut to 24 bytes, or to 21 beside "at risk".
- Frames of the same name are replaced. Other frames in the folder are kept, with a warning.
