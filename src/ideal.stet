// What a camera records of a wheel, worked out from the schoolbook distance in numbers of any
// length. Only claims use this. It's never built, and it shares no arithmetic with the code.
import ./look { Look }
import ./shot { Cue, Leg, Shot, Shutter, Wheel }

// `top / bottom` spokes.
pub spec data Turn { top: Int, bottom: Int } where bottom > 0

pub spec fn Turn.whole(self) -> Int { @top / @bottom }

// A smear of less than a spoke leaves the direction visible.
pub spec fn Turn.is_sharp(self) -> Bool { @top < @bottom }

// Some frames in which the speed changes evenly. The speeds are in ticks.
pub spec data Ramp { frames: Int, first_speed: Int, last_speed: Int }

pub spec fn ramp_of(leg: Leg) -> Ramp {
  Ramp { frames: leg.frames, first_speed: leg.first_speed, last_speed: leg.last_speed }
}

// The turn in one frame at a speed of one tick: tick * spokes / (circumference * fps).
pub spec fn per_tick(shot: Shot, wheel: Wheel) -> Turn {
  Turn {
    top: shot.tick.top * wheel.spokes * wheel.circumference.bottom * shot.fps.bottom,
    bottom: shot.tick.bottom * wheel.circumference.top * shot.fps.top,
  }
}

// The distance v t + a t t / 2, where t is `time / slices` frames into the ramp. To keep it whole,
// it's multiplied by 2 * frames * slices * slices.
pub spec fn distance(ramp: Ramp, time: Int, slices: Int) -> Int {
  2 * ramp.frames * slices * ramp.first_speed * time
    + (ramp.last_speed - ramp.first_speed) * time * time
}

// The turn in the first `open / slices` of the frame that's `step` frames into the ramp.
pub spec fn turn(rate: Turn, ramp: Ramp, step: Int, open: Int, slices: Int) -> Turn {
  require ramp.frames > 0, slices > 0

  start = step * slices
  Turn {
    top: rate.top * (distance(ramp, start + open, slices) - distance(ramp, start, slices)),
    bottom: rate.bottom * 2 * ramp.frames * slices * slices,
  }
}

pub spec fn advance(rate: Turn, ramp: Ramp, step: Int) -> Turn {
  require ramp.frames > 0

  turn(rate, ramp, step, 1, 1)
}

pub spec fn smear(rate: Turn, shutter: Shutter, ramp: Ramp, step: Int) -> Turn {
  require ramp.frames > 0

  turn(rate, ramp, step, shutter.top, shutter.bottom)
}

pub spec fn seen(rate: Turn, shutter: Shutter, ramp: Ramp, step: Int) -> Look {
  require ramp.frames > 0

  moved = advance(rate, ramp, step)
  look.look_of(moved.top, moved.bottom, smear(rate, shutter, ramp, step).is_sharp())
}

// The frames from one cue to the next.
pub spec fn ramp_after(cues: [Cue], at: Int) -> Ramp {
  require 0 <= at < cues.size - 1

  Ramp {
    frames: cues[at + 1].frame - cues[at].frame,
    first_speed: cues[at].speed,
    last_speed: cues[at + 1].speed,
  }
}

// How a wheel looks in a frame that's between cue `at` and the next.
pub spec fn seen_in(shot: Shot, wheel: Wheel, at: Int, frame: Int) -> Look {
  require 0 <= at < shot.cues.size - 1, shot.cues[at].frame <= frame < shot.cues[at + 1].frame

  seen(per_tick(shot, wheel), shot.shutter, ramp_after(shot.cues, at), frame - shot.cues[at].frame)
}

// Each frame of the first `legs` legs has its own look.
pub spec fn are_seen(found: [Look], shot: Shot, wheel: Wheel, legs: Int) -> Bool {
  require legs < shot.cues.size

  every at in 0..legs {
    every frame in shot.cues[at].frame..shot.cues[at + 1].frame {
      frame < found.size and found[frame] == seen_in(shot, wheel, at, frame)
    }
  }
}

// The promise in the spec, worded without `distance`. A frame's average speed is halfway between
// those at its two ends, and average * spokes / (circumference * fps) is a whole number but not 0.
pub spec fn is_whole_spokes(shot: Shot, wheel: Wheel, at: Int, frame: Int) -> Bool {
  require 0 <= at < shot.cues.size - 1, shot.cues[at].frame <= frame < shot.cues[at + 1].frame

  // These speeds are multiplied by the frames between the two cues.
  (first, last) = (shot.cues[at], shot.cues[at + 1])
  at_start = first.speed * (last.frame - frame) + last.speed * (frame - first.frame)
  at_end = at_start + last.speed - first.speed
  top = (at_start + at_end) * shot.tick.top * wheel.spokes * wheel.circumference.bottom
    * shot.fps.bottom
  bottom =
    2 * (last.frame - first.frame) * shot.tick.bottom * wheel.circumference.top * shot.fps.top
  top != 0 and top % bottom == 0
}

pub proof fn whole_spokes_freeze(shot: Shot, wheel: Wheel, at: Int, frame: Int) {
  require 0 <= at < shot.cues.size - 1, shot.cues[at].frame <= frame < shot.cues[at + 1].frame

  claim is_whole_spokes(shot, wheel, at, frame) == (seen_in(shot, wheel, at, frame) is :frozen)
}

// Counts the misleading frames among the steps `from..to` of a ramp.
pub spec fn misleading_steps(rate: Turn, shutter: Shutter, ramp: Ramp, from: Int, to: Int) -> Int {
  range_list(from, to)
    .count(step => ramp.frames > 0 and seen(rate, shutter, ramp, step).is_misleading)
}

pub spec fn misleading_in_ramp(rate: Turn, shutter: Shutter, ramp: Ramp) -> Int {
  misleading_steps(rate, shutter, ramp, 0, ramp.frames)
}

// Counts one wheel's misleading frames in the first `legs` legs.
pub spec fn misleading_in_legs(shot: Shot, wheel: Wheel, legs: Int) -> Int {
  require legs < shot.cues.size

  range_list(0, legs)
    .sum(at => misleading_in_ramp(per_tick(shot, wheel), shot.shutter, ramp_after(shot.cues, at)))
}

pub spec fn misleading_for(shot: Shot, wheel: Wheel) -> Int {
  misleading_in_legs(shot, wheel, shot.cues.size - 1)
}

// The total that the search tries to lower.
pub spec fn misleading_frames(shot: Shot) -> Int {
  claim result >= 0

  shot.wheels.sum(wheel => misleading_for(shot, wheel))
}
