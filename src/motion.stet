// How far a wheel turns during each frame, in exact fractions of a spoke.
import ./fraction { Fraction, Natural }
import ./ideal { Turn, ramp_of }
import ./look { Look, Spokes }
import ./proofs/sweeps { Course }
import ./shot { Leg, Shot, Shutter, Wheel }
import ./sweep { Factors, Sweep }
import ./wide { Wide }

// One wheel as one camera sees it.
pub data Motion {
  per_tick: Spokes,  // the turn in one frame, at a speed of one tick
  shutter: Shutter,
}

pub spec fn exact(amount: Spokes) -> Turn {
  Turn { top: amount.parts.value(), bottom: amount.per_spoke.value() }
}

pub spec fn Motion.rate(self) -> Turn { exact(@per_tick) }

pub fn Motion.new(shot: Shot, wheel: Wheel) -> Motion {
  claim result.rate() == ideal.per_tick(shot, wheel) and result.shutter == shot.shutter

  // Spokes per frame are speed * spokes / (circumference * fps).
  parts =
    product(shot.tick.top, wheel.spokes).times(product(wheel.circumference.bottom, shot.fps.bottom))
  per_spoke = Wide(shot.tick.bottom).times(product(wheel.circumference.top, shot.fps.top))
  Motion { per_tick: Spokes { parts, per_spoke }, shutter: shot.shutter }
}

// Here and below, `step` counts frames from the start of the leg.
pub fn Motion.look(self, leg: Leg, step: Natural) -> Look {
  require step < leg.frames

  claim result == ideal.seen(@rate(), @shutter, ramp_of(leg), step)

  look.judge(@advance(leg, step), @smear(leg, step))
}

// Returns the turn from this frame to the next.
pub fn Motion.advance(self, leg: Leg, step: Natural) -> Spokes {
  require step < leg.frames

  claim exact(result) == ideal.advance(@rate(), ramp_of(leg), step)

  @turn(leg, step, Fraction { top: 1 })
}

// Returns the turn while this frame's shutter is open.
pub fn Motion.smear(self, leg: Leg, step: Natural) -> Spokes {
  require step < leg.frames

  claim exact(result) == ideal.smear(@rate(), @shutter, ramp_of(leg), step)

  @turn(leg, step, @shutter)
}

pub spec fn Motion.course(self, leg: Leg, factors: Factors) -> Course {
  require leg.frames > 0

  Course { rate: @rate(), shutter: @shutter, ramp: ramp_of(leg), range: factors.range() }
}

// Returns what this frame would do if its speed were multiplied by each of the factors.
pub fn Motion.sweep(self, leg: Leg, step: Natural, factors: Factors) -> Sweep {
  require step < leg.frames

  claim result.segment() == @course(leg, factors).swept(step)

  // This puts the advance over the smear's denominator.
  advance = @advance(leg, step).parts.times(product(@shutter.bottom, @shutter.bottom))
  smear = @smear(leg, step)
  Sweep(advance, smear.parts, smear.per_spoke, factors)
}

// Returns the turn during the first `part` of a frame. The speed changes evenly, so its average
// over that time is the speed at the middle of it.
inline fn Motion.turn(self, leg: Leg, step: Natural, part: Shutter) -> Spokes {
  require step < leg.frames

  claim exact(result) == ideal.turn(@rate(), ramp_of(leg), step, part.top, part.bottom)

  // The middle comes `middle / length` of the way through the leg.
  length = 2 * i128(part.bottom) * leg.frames
  middle = 2 * i128(part.bottom) * step + part.top
  speed = Wide(leg.first_speed)
    .times(Wide(length - middle))
    .plus(Wide(leg.last_speed).times(Wide(middle)))
  Spokes {
    parts: @per_tick.parts.times(Wide(part.top)).times(speed),
    per_spoke: @per_tick.per_spoke.times(Wide(part.bottom)).times(Wide(length)),
  }
}

// Returns the wheel's look in each frame of the shot.
pub fn looks(shot: Shot, wheel: Wheel) -> List<Look> {
  // No shot has too many digits to judge.
  claim succeeds

  // There's one look for each frame, and it's that frame's own.
  claim result.size == shot.frame_count()
  claim ideal.are_seen(result, shot, wheel, shot.cues.size - 1)

  claim result.count(seen => seen.is_misleading) == ideal.misleading_for(shot, wheel)

  // At any speed, steady or changing, a whole number of spokes per frame is frozen.
  claim every at in 0..shot.cues.size - 1 {
    every frame in shot.cues[at].frame..shot.cues[at + 1].frame {
      (result[frame] is :frozen) == ideal.spokes_per_frame(shot, wheel, at, frame).is_whole_spokes()
    }
  }

  motion = Motion(shot, wheel)
  var found = List<Look>()
  found.reserve(shot.frame_count())
  for at, leg in shot.legs() {
    invariant found.size == shot.cues[at].frame
    invariant found.count(seen => seen.is_misleading) == ideal.misleading_in_legs(shot, wheel, at)

    for step in 0..leg.frames {
      invariant found.size == leg.start + step
      invariant ideal.are_seen(found, shot, wheel, at)
      invariant every frame in leg.start..found.size {
        found[frame] == ideal.seen_in(shot, wheel, at, frame)
      }

      invariant found.count(seen => seen.is_misleading)
        == ideal.misleading_in_legs(shot, wheel, at)
          + ideal.misleading_steps(motion.rate(), shot.shutter, ramp_of(leg), 0, step)

      found.push(motion.look(leg, step))
    }
  }

  prove every at in 0..shot.cues.size - 1 {
    every frame in shot.cues[at].frame..shot.cues[at + 1].frame {
      (found[frame] is :frozen) == ideal.spokes_per_frame(shot, wheel, at, frame).is_whole_spokes()
    }
  } by {
    ideal.whole_spokes_freeze(shot, wheel, at, frame)
  }

  found
}

// Returns the turn from the start of the shot to the start of this frame.
pub fn position(shot: Shot, wheel: Wheel, frame: Natural) -> Spokes {
  require frame < shot.frame_count()

  claim succeeds
  claim any at in 0..shot.cues.size - 1 {
    ideal.is_in_leg(shot, at, frame) and exact(result) == ideal.position(shot, wheel, at, frame)
  }

  // These distances are doubled, in ticks times frames, which keeps them whole.
  var earlier = Wide(0)
  spec var passed = 0
  for at, done in shot.legs() {
    invariant passed == at,
      shot.cues[at].frame <= frame,
      earlier.value() == ideal.distance_to(shot.cues, at)

    if done.start + done.frames > frame { break }
    spec passed += 1
    earlier = earlier
      .plus(product(done.frames, done.first_speed))
      .plus(product(done.frames, done.last_speed))
  }

  // The part of this leg is a fraction, whose denominator is the leg's length.
  leg = shot.leg_at(frame)
  prove ideal.is_in_leg(shot, passed, frame), ramp_of(leg) == ideal.ramp_after(shot.cues, passed)
  step = frame - leg.start
  speeds = Wide(leg.first_speed)
    .times(Wide(2 * i128(leg.frames) - step))
    .plus(product(leg.last_speed, step))
  distance = earlier.times(Wide(leg.frames)).plus(speeds.times(Wide(step)))

  per_tick = Motion(shot, wheel).per_tick
  prove ideal.position(shot, wheel, passed, frame) == Turn {
    top: per_tick.parts.value() * distance.value(),
    bottom: per_tick.per_spoke.value() * 2 * leg.frames,
  }

  Spokes {
    parts: per_tick.parts.times(distance),
    per_spoke: per_tick.per_spoke.times(product(2, leg.frames)),
  }
}

fn product(a: Natural, b: Natural) -> Wide {
  claim result.value() == a * b

  Wide(i128(a) * b)
}
