// How far a wheel turns during each frame, in exact fractions of a spoke.
import ./fraction { Fraction, Natural, TooManyDigits }
import ./ideal { Turn, ramp_of }
import ./look { Look, Spokes, Wide }
import ./shot { Leg, Shot, Shutter, Wheel }

// One wheel as one camera sees it.
pub data Motion {
  per_tick: Spokes,  // the turn in one frame, at a speed of one tick
  shutter: Shutter,
}

pub spec fn exact(amount: Spokes) -> Turn { Turn { top: amount.parts, bottom: amount.per_spoke } }

pub spec fn Motion.rate(self) -> Turn { exact(@per_tick) }

pub fn Motion.new(shot: Shot, wheel: Wheel) -> Motion {
  claim if succeeds {
    result.rate() == ideal.per_tick(shot, wheel) and result.shutter == shot.shutter
  }

  // Spokes per frame are speed * spokes / (circumference * fps).
  parts =
    times(times(shot.tick.top, wheel.spokes), times(wheel.circumference.bottom, shot.fps.bottom))
  per_spoke = times(shot.tick.bottom, times(wheel.circumference.top, shot.fps.top))
  Motion { per_tick: Spokes { parts, per_spoke }, shutter: shot.shutter }
}

// Here and below, `step` counts frames from the start of the leg.
pub fn Motion.look(self, leg: Leg, step: Natural) -> Look {
  require step < leg.frames

  claim if succeeds { result == ideal.seen(@rate(), @shutter, ramp_of(leg), step) }

  look.judge(@advance(leg, step), @smear(leg, step))
}

// Returns the turn from this frame to the next.
pub fn Motion.advance(self, leg: Leg, step: Natural) -> Spokes {
  require step < leg.frames

  claim if succeeds { exact(result) == ideal.advance(@rate(), ramp_of(leg), step) }

  @turn(leg, step, Fraction { top: 1 })
}

// Returns the turn while this frame's shutter is open.
pub fn Motion.smear(self, leg: Leg, step: Natural) -> Spokes {
  require step < leg.frames

  claim if succeeds {
    exact(result) == ideal.smear(@rate(), @shutter, ramp_of(leg), step)
  }

  @turn(leg, step, @shutter)
}

// Returns the turn during the first `part` of a frame. The speed changes evenly, so its average
// over that time is the speed at the middle of it.
fn Motion.turn(self, leg: Leg, step: Natural, part: Shutter) -> Spokes {
  require step < leg.frames

  claim if succeeds {
    exact(result) == ideal.turn(@rate(), ramp_of(leg), step, part.top, part.bottom)
  }

  // The middle comes `middle / length` of the way through the leg.
  length = times(2 * i128(part.bottom), leg.frames)
  middle = times(2 * i128(part.bottom), step) + part.top
  speed = plus(times(leg.first_speed, length - middle), times(leg.last_speed, middle))
  Spokes {
    parts: times(times(@per_tick.parts, part.top), speed),
    per_spoke: times(times(@per_tick.per_spoke, part.bottom), length),
  }
}

// Returns the wheel's look in each frame of the shot.
pub fn looks(shot: Shot, wheel: Wheel) -> List<Look> {
  // No shot has too many digits to judge.
  claim succeeds

  // There's one look for each frame, and it's that frame's own.
  claim if succeeds { result.size == shot.frame_count() }
  claim if succeeds { ideal.are_seen(result, shot, wheel, shot.cues.size - 1) }

  claim if succeeds {
    result.count(seen => seen.is_misleading) == ideal.misleading_for(shot, wheel)
  }

  // At any speed, steady or changing, a whole number of spokes per frame is frozen.
  claim if succeeds {
    every at in 0..shot.cues.size - 1 {
      every frame in shot.cues[at].frame..shot.cues[at + 1].frame {
        (result[frame] is :frozen)
          == ideal.spokes_per_frame(shot, wheel, at, frame).is_whole_spokes()
      }
    }
  }

  motion = Motion(shot, wheel)
  var found = List<Look>()
  found.reserve(shot.frame_count())
  for at, leg in shot.legs() {
    invariant found.size == shot.cues[at].frame
    invariant found.count(seen => seen.is_misleading) == ideal.misleading_in_legs(shot, wheel, at)

    for step in 0..leg.frames {
      invariant found.size == leg.start + step
      invariant ideal.are_seen(found, shot, wheel, at)
      invariant every frame in leg.start..found.size {
        found[frame] == ideal.seen_in(shot, wheel, at, frame)
      }

      invariant found.count(seen => seen.is_misleading)
        == ideal.misleading_in_legs(shot, wheel, at)
          + ideal.misleading_steps(motion.rate(), shot.shutter, ramp_of(leg), 0, step)

      found.push(motion.look(leg, step))
    }
  }

  prove every at in 0..shot.cues.size - 1 {
    every frame in shot.cues[at].frame..shot.cues[at + 1].frame {
      (found[frame] is :frozen) == ideal.spokes_per_frame(shot, wheel, at, frame).is_whole_spokes()
    }
  } by {
    ideal.whole_spokes_freeze(shot, wheel, at, frame)
  }

  found
}

// Returns the turn from the start of the shot to the start of this frame.
pub fn position(shot: Shot, wheel: Wheel, frame: Natural) -> Spokes {
  require frame < shot.frame_count()

  claim succeeds
  claim if succeeds {
    any at in 0..shot.cues.size - 1 {
      ideal.is_in_leg(shot, at, frame) and exact(result) == ideal.position(shot, wheel, at, frame)
    }
  }

  // These distances are doubled, in ticks times frames, which keeps them whole.
  var earlier: Wide = 0
  spec var passed = 0
  for at, done in shot.legs() {
    invariant passed == at,
      shot.cues[at].frame <= frame,
      earlier == ideal.distance_to(shot.cues, at)

    if done.start + done.frames > frame { break }
    spec passed += 1
    earlier = plus(earlier, times(done.frames, plus(done.first_speed, done.last_speed)))
  }

  // The part of this leg is a fraction, whose denominator is the leg's length.
  leg = shot.leg_at(frame)
  prove ideal.is_in_leg(shot, passed, frame), ramp_of(leg) == ideal.ramp_after(shot.cues, passed)
  step = frame - leg.start
  speeds = plus(times(leg.first_speed, 2 * i128(leg.frames) - step), times(leg.last_speed, step))
  distance = plus(times(earlier, leg.frames), times(speeds, step))

  per_tick = Motion(shot, wheel).per_tick
  prove ideal.position(shot, wheel, passed, frame)
    == Turn { top: per_tick.parts * distance, bottom: per_tick.per_spoke * 2 * leg.frames }
  Spokes {
    parts: times(per_tick.parts, distance),
    per_spoke: times(per_tick.per_spoke, 2 * i128(leg.frames)),
  }
}

fn times(a: Wide, b: Wide) -> Wide {
  claim if succeeds { result == a * b }

  product = a.checked_mul(b) else fail TooManyDigits {}
  Wide.of(product) else fail TooManyDigits {}
}

fn plus(a: Wide, b: Wide) -> Wide { Wide.of(a + b) else fail TooManyDigits {} }
