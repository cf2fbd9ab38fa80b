// Shots for the tests to share.
import ./fraction { Fraction }
import ./shot { Cue, Shot, Shutter, Wheel }

// At 24 frames per second, a speed of 1000 turns this wheel by one spoke per frame.
pub fn wagon_wheel() -> Wheel {
  Wheel { name: "rear", spokes: 12, circumference: Fraction(3) }
}

// Each cue is a frame and a speed.
pub fn wagon(cues: [(Int, Int)], shutter: Shutter = Fraction { top: 1, bottom: 2 }) -> Shot {
  Shot {
    wheels: [wagon_wheel()],
    fps: Fraction(24),
    shutter,
    tick: Fraction(6, 1000),
    cues: cues.map(((frame, speed)) => Cue { frame, speed }),
  }
}

pub fn drifting(filmed: Shot, percent: Int) -> Shot { Shot { ..filmed, drift: Fraction(percent) } }
