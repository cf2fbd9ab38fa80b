// How far a wheel turns during each frame, in exact fractions of a spoke.
import ./fraction { Fraction, Natural, TooManyDigits }
import ./look { Look, Spokes, Wide }
import ./shot { Leg, Shot, Shutter, Wheel }

// One wheel as one camera sees it.
pub data Motion {
  per_tick: Spokes,  // the turn in one frame, at a speed of one tick
  shutter: Shutter,
}

pub fn Motion.new(shot: Shot, wheel: Wheel) -> Motion {
  // Spokes per frame are speed * spokes / (circumference * fps).
  parts =
    times(times(shot.tick.top, wheel.spokes), times(wheel.circumference.bottom, shot.fps.bottom))
  per_spoke = times(shot.tick.bottom, times(wheel.circumference.top, shot.fps.top))
  Motion { per_tick: Spokes { parts, per_spoke }, shutter: shot.shutter }
}

// Here and below, `step` counts frames from the start of the leg.
pub fn Motion.look(self, leg: Leg, step: Natural) -> Look {
  require step < leg.frames

  look.judge(@advance(leg, step), @smear(leg, step))
}

// Returns the turn from this frame to the next.
pub fn Motion.advance(self, leg: Leg, step: Natural) -> Spokes {
  require step < leg.frames

  @turn(leg, step, Fraction { top: 1 })
}

// Returns the turn while this frame's shutter is open.
pub fn Motion.smear(self, leg: Leg, step: Natural) -> Spokes {
  require step < leg.frames

  @turn(leg, step, @shutter)
}

// Returns the turn during the first `part` of a frame. The speed changes evenly, so its average
// over that time is the speed at the middle of it.
fn Motion.turn(self, leg: Leg, step: Natural, part: Shutter) -> Spokes {
  require step < leg.frames

  // The middle comes `middle / length` of the way through the leg.
  length = times(2 * i128(part.bottom), leg.frames)
  middle = times(2 * i128(part.bottom), step) + part.top
  speed = plus(times(leg.first_speed, length - middle), times(leg.last_speed, middle))
  Spokes {
    parts: times(times(@per_tick.parts, part.top), speed),
    per_spoke: times(times(@per_tick.per_spoke, part.bottom), length),
  }
}

// Returns the wheel's look in each frame of the shot.
pub fn looks(shot: Shot, wheel: Wheel) -> List<Look> {
  motion = Motion(shot, wheel)
  var found = List<Look>()
  found.reserve(shot.frame_count())
  for leg in shot.legs() {
    for step in 0..leg.frames { found.push(motion.look(leg, step)) }
  }

  found
}

// Returns the turn from the start of the shot to the start of this frame.
pub fn position(shot: Shot, wheel: Wheel, frame: Natural) -> Spokes {
  require frame < shot.frame_count()

  // These distances are doubled, in ticks times frames, which keeps them whole.
  var earlier: Wide = 0
  for done in shot.legs() {
    if done.start + done.frames > frame { break }
    earlier = plus(earlier, times(done.frames, plus(done.first_speed, done.last_speed)))
  }

  // The part of this leg is a fraction, whose denominator is the leg's length.
  leg = shot.leg_at(frame)
  step = frame - leg.start
  speeds = plus(times(leg.first_speed, 2 * i128(leg.frames) - step), times(leg.last_speed, step))
  distance = plus(times(earlier, leg.frames), times(speeds, step))

  per_tick = Motion(shot, wheel).per_tick
  Spokes {
    parts: times(per_tick.parts, distance),
    per_spoke: times(per_tick.per_spoke, 2 * i128(leg.frames)),
  }
}

fn times(a: Wide, b: Wide) -> Wide {
  claim if succeeds { result == a * b }

  product = a.checked_mul(b) else fail TooManyDigits {}
  Wide.of(product) else fail TooManyDigits {}
}

fn plus(a: Wide, b: Wide) -> Wide { Wide.of(a + b) else fail TooManyDigits {} }

// The promise in the spec, from the shot's own numbers: at a steady speed, a wheel that covers a
// whole number of spokes in each frame is frozen. Only proofs call this.
pub fn whole_spokes_freeze(shot: Shot, wheel: Wheel, leg: Leg, step: Natural, whole: Int) -> Look {
  proved require step < leg.frames, leg.first_speed == leg.last_speed, whole >= 1

  // speed * spokes == whole * circumference * fps
  proved require leg.first_speed * shot.tick.top * wheel.spokes * wheel.circumference.bottom
      * shot.fps.bottom
    == whole * wheel.circumference.top * shot.fps.top * shot.tick.bottom

  claim if succeeds { result is :frozen }

  Motion(shot, wheel).look(leg, step)
}
