# Notes

## Open questions about the spec
- **Is a wheel that nearly freezes misleading?** Taken as yes. Otherwise the cure for a frozen wheel would be a speed 0.1% higher, which looks no better. A wheel has to seem to go forward by 1/20 of a spoke per frame, and to stay more than 1/20 short of half a spoke, where the eye can't tell the direction.
- **Does blur cure a wheel?** Taken as yes, once each spoke smears across the whole gap to the next. That is the only way for a shutter setting to help. A wheel on an exact whole number of spokes per frame is still called frozen, since the spec says "always".
- **How can a diameter be exact?** It can't, so pi is taken as 355/113. A circumference is used as it's written.

## Rules that must always hold
1. A wheel that advances a whole number of spokes per frame is reported as frozen, and no rounding changes which way a wheel is said to turn.
2. Every misleading frame is in a listed stretch, before the suggestion and after it, and no other frame is.
3. A suggestion stays within my limits, and changes nothing but speeds and the shutter.
4. A suggestion never makes my shot worse, and a shot that looks right is left alone.
5. The frames show what the report says: a frozen wheel stands still, and a backward one slips back.
6. A scene that can't be worked out exactly is refused with the reason, and never guessed at.
