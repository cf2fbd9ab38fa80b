# Notes

## Open questions about the spec
- **Does blur cure a wheel?** Taken as yes, once each spoke smears across the whole gap to the next. That is the only way for a shutter setting to help. A wheel on an exact whole number of spokes per frame is still called frozen, since the spec says "always". But between whole numbers of gaps a blurred wheel keeps a faint pattern, as on real film, which the frames show and the report ignores. At 24 fps and 180 degrees, a 3 m wheel of 12 spokes at 17.4 m/s passes as not misleading, yet slips back in the frames with a third of the contrast that it has at 5.4 m/s, and four times what it has at 11.4 m/s. Both of those are listed as backward. The alternative is to judge by contrast, which needs a threshold from the owner.
- **Is there a longest shot?** Taken as no. A year's footage takes minutes, and a mistyped time of centuries runs out of memory. The alternative is to refuse a shot above some length.

## Rules that must always hold
1. A wheel that advances a whole number of spokes per frame is reported as frozen, and no rounding changes which way a wheel is said to turn.
2. Every misleading frame is in a listed stretch, before the suggestion and after it, and no other frame is.
3. A suggestion stays within my limits, and changes nothing but speeds and the shutter.
4. A suggestion never has more misleading frames than my shot, over all the wheels, and a shot that looks right is left alone.
5. The frames show what the report says: a frozen wheel stands still, and a backward one slips back.
6. A scene that can't be worked out exactly is refused with the reason, and never guessed at.

## Other rules
- A frame's look is about the turn from that frame to the next, and frames count from 0.
- A shutter opens as its frame starts, and the whole shot has one shutter setting.
- The margin is 1/20 of a spoke, so a wheel that nearly freezes, or nearly reverses, is misleading too.
- A spoke is where it is when the shutter opens, in both the report and rule 5. So just before a jump in speed, the middle of even a frozen wheel's smear can shift.
- Pi is 355/113. A circumference is used as it's written.
- Speeds can't be negative, so a wagon that backs up is entered by its speed alone.
- A suggestion keeps a stop a stop, and a steady speed steady. A moving wagon never stops, since the speed limit has to be below 100%.
- A shorter shutter is never suggested, since it only makes spokes sharper. A shutter limit below the scene's own shutter is refused.
- Each cue moves by itself, apart from steady speeds, so one may move by 10% more than the next.
- In sizing a change, 5 degrees of shutter counts the same as 1% of one cue's speed, and a part of either counts in proportion.
- Only the total counts, so a suggestion may spoil a few frames, or one wheel, to cure more. Those are listed too.
- Cues keep their times, so a change of speed also changes how far the wagon goes.
- Suggested speeds are printed exactly, in thousandths of the scene's unit, or finer if its own speeds are. So a limit that falls between two isn't quite reached.
- Wheels are drawn from left to right in the scene's order, to scale, and roll to the right. Their names have to differ.
- Frames of the same name are replaced. Other frames in the folder are kept, with a warning.
