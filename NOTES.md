# Notes

## Open questions about the spec
- **Is a wheel that nearly freezes misleading?** Taken as yes. Otherwise the cure for a frozen wheel would be a speed 0.1% higher, which looks no better. A wheel has to seem to go forward by 1/20 of a spoke per frame, and to stay more than 1/20 short of half a spoke, where the eye can't tell the direction.
- **Does blur cure a wheel?** Taken as yes, once each spoke smears across the whole gap to the next. That is the only way for a shutter setting to help. A wheel on an exact whole number of spokes per frame is still called frozen, since the spec says "always". But between whole numbers of gaps a blurred wheel keeps a faint pattern, as on real film, which the frames show and the report ignores. At 24 fps and 180 degrees, a 3 m wheel of 12 spokes at 17.4 m/s passes as not misleading, yet slips back in the frames with a third of the contrast that it has at 5.4 m/s, and four times what it has at 11.4 m/s. Both of those are listed as backward. The alternative is to judge by contrast, which needs a threshold from the owner.
- **Which part of a smear is the spoke?** Taken as where it is when the shutter opens, in both the report and rule 5. If the speed changes, the next smear has another length, so its middle moves by half the difference more or less than the report says. That's slight on a gentle ramp, but can be seen in the one frame before a jump in speed, even on a frozen wheel. With that same wheel, a drop from 6 to 1.2 m/s moves the smear's middle back by a fifth of a spoke in the last frozen frame. The alternative is to judge by the middle, and then that frame of whole spokes wouldn't be called frozen.
- **How fine should a suggested speed be?** Taken as thousandths of the unit, so a limit that falls between two isn't quite reached. A wheel that's frozen at 6.25 m/s gets no cure within 5%, since that takes 6.5625. A model that moves at under 0.01 m/s gets no change of speed within 10%. The alternative is to print more digits.
- **May a suggestion make the speed uneven?** Taken as yes, apart from steady speeds. Each cue moves by itself, so with a cue on every frame, one may move by 10% more than the next. The alternative is a limit on that difference.
- **Is there a longest shot?** Taken as no. A year's footage takes minutes, and a mistyped time of centuries runs out of memory. The alternative is to refuse a shot above some length.
- **How can a diameter be exact?** It can't, so pi is taken as 355/113. A circumference is used as it's written.

## Rules that must always hold
1. A wheel that advances a whole number of spokes per frame is reported as frozen, and no rounding changes which way a wheel is said to turn.
2. Every misleading frame is in a listed stretch, before the suggestion and after it, and no other frame is.
3. A suggestion stays within my limits, and changes nothing but speeds and the shutter.
4. A suggestion never has more misleading frames than my shot, over all the wheels, and a shot that looks right is left alone.
5. The frames show what the report says: a frozen wheel stands still, and a backward one slips back.
6. A scene that can't be worked out exactly is refused with the reason, and never guessed at.

## Other rules
- A frame's look is about the turn from that frame to the next, and frames count from 0.
- A shutter opens as its frame starts, and the whole shot has one shutter setting.
- Speeds can't be negative, so a wagon that backs up is entered by its speed alone.
- A suggestion keeps a stop a stop, and a steady speed steady. A moving wagon never stops, since the speed limit has to be below 100%.
- A shorter shutter is never suggested, since it only makes spokes sharper. A shutter limit below the scene's own shutter is refused.
- In sizing a change, 5 degrees of shutter counts the same as 1% of one cue's speed, and a part of either counts in proportion.
- Only the total counts, so a suggestion may spoil a few frames, or one wheel, to cure more. Those are listed too.
- Cues keep their times, so a change of speed also changes how far the wagon goes.
- Suggested speeds are printed exactly, in thousandths of the scene's unit, or finer if its own speeds are.
- Wheels are drawn from left to right in the scene's order, to scale, and roll to the right. Their names have to differ.
- Frames of the same name are replaced. Other frames in the folder are kept, with a warning.
