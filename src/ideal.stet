// What a camera records of a wheel, worked out from the schoolbook distance in numbers of any
// length. Only claims use this. It's never built, and it shares no arithmetic with the code.
import ./look { Band, Look }
import ./shot { Cue, Leg, Percent, Shot, Shutter, Wheel }

// `top / bottom` spokes.
pub spec data Turn { top: Int, bottom: Int } where bottom > 0

pub spec fn Turn.whole(self) -> Int { @top / @bottom }

pub spec fn Turn.is_whole_spokes(self) -> Bool { @top != 0 and @top % @bottom == 0 }

// A smear that doesn't blur the wheel leaves the direction visible.
pub spec fn Turn.is_sharp(self) -> Bool { not look.blurs(@top, @bottom) }

pub spec fn Turn.band(self) -> Band { look.band_of(@top, @bottom) }

// Some frames in which the speed changes evenly. The speeds are in ticks.
pub spec data Ramp { frames: Int, first_speed: Int, last_speed: Int }

pub spec fn ramp_of(leg: Leg) -> Ramp {
  Ramp { frames: leg.frames, first_speed: leg.first_speed, last_speed: leg.last_speed }
}

// The turn in one frame at a speed of one tick: tick * spokes / (circumference * fps).
pub spec fn per_tick(shot: Shot, wheel: Wheel) -> Turn {
  Turn {
    top: shot.tick.top * wheel.spokes * wheel.circumference.bottom * shot.fps.bottom,
    bottom: shot.tick.bottom * wheel.circumference.top * shot.fps.top,
  }
}

// The distance v t + a t t / 2, where t is `time / slices` frames into the ramp. To keep it whole,
// it's multiplied by 2 * frames * slices * slices.
pub spec fn distance(ramp: Ramp, time: Int, slices: Int) -> Int {
  2 * ramp.frames * slices * ramp.first_speed * time
    + (ramp.last_speed - ramp.first_speed) * time * time
}

// The turn in the first `open / slices` of the frame that's `step` frames into the ramp.
pub spec fn turn(rate: Turn, ramp: Ramp, step: Int, open: Int, slices: Int) -> Turn {
  require ramp.frames > 0, slices > 0

  start = step * slices
  Turn {
    top: rate.top * (distance(ramp, start + open, slices) - distance(ramp, start, slices)),
    bottom: rate.bottom * 2 * ramp.frames * slices * slices,
  }
}

pub spec fn advance(rate: Turn, ramp: Ramp, step: Int) -> Turn {
  require ramp.frames > 0

  turn(rate, ramp, step, 1, 1)
}

pub spec fn smear(rate: Turn, shutter: Shutter, ramp: Ramp, step: Int) -> Turn {
  require ramp.frames > 0

  turn(rate, ramp, step, shutter.top, shutter.bottom)
}

pub spec fn seen(rate: Turn, shutter: Shutter, ramp: Ramp, step: Int) -> Look {
  require ramp.frames > 0

  moved = advance(rate, ramp, step)
  look.look_of(moved.top, moved.bottom, smear(rate, shutter, ramp, step).is_sharp())
}

// The frames from one cue to the next.
pub spec fn ramp_after(cues: [Cue], at: Int) -> Ramp {
  require 0 <= at < cues.size - 1

  Ramp {
    frames: cues[at + 1].frame - cues[at].frame,
    first_speed: cues[at].speed,
    last_speed: cues[at + 1].speed,
  }
}

pub spec fn is_in_leg(shot: Shot, at: Int, frame: Int) -> Bool {
  0 <= at < shot.cues.size - 1 and shot.cues[at].frame <= frame < shot.cues[at + 1].frame
}

// How a wheel looks in a frame that's between cue `at` and the next.
pub spec fn seen_in(shot: Shot, wheel: Wheel, at: Int, frame: Int) -> Look {
  require is_in_leg(shot, at, frame)

  seen(per_tick(shot, wheel), shot.shutter, ramp_after(shot.cues, at), frame - shot.cues[at].frame)
}

// Each frame of the first `legs` legs has its own look.
pub spec fn are_seen(found: [Look], shot: Shot, wheel: Wheel, legs: Int) -> Bool {
  require legs < shot.cues.size

  every at in 0..legs {
    every frame in shot.cues[at].frame..shot.cues[at + 1].frame {
      frame < found.size and found[frame] == seen_in(shot, wheel, at, frame)
    }
  }
}

// A frame's advance, worded without `distance`: its average speed, which is halfway between those
// at its two ends, times spokes / (circumference * fps).
pub spec fn spokes_per_frame(shot: Shot, wheel: Wheel, at: Int, frame: Int) -> Turn {
  require is_in_leg(shot, at, frame)

  // These speeds are multiplied by the frames between the two cues.
  (first, last) = (shot.cues[at], shot.cues[at + 1])
  at_start = first.speed * (last.frame - frame) + last.speed * (frame - first.frame)
  at_end = at_start + last.speed - first.speed
  Turn {
    top: (at_start + at_end) * shot.tick.top * wheel.spokes * wheel.circumference.bottom
      * shot.fps.bottom,
    bottom: 2 * (last.frame - first.frame) * shot.tick.bottom * wheel.circumference.top
      * shot.fps.top,
  }
}

// The promise in the spec.
pub proof fn whole_spokes_freeze(shot: Shot, wheel: Wheel, at: Int, frame: Int) {
  require is_in_leg(shot, at, frame)

  claim spokes_per_frame(shot, wheel, at, frame).is_whole_spokes()
    == (seen_in(shot, wheel, at, frame) is :frozen)

  // The two ways to work out the advance agree.
  prove spokes_per_frame(shot, wheel, at, frame)
    == advance(per_tick(shot, wheel), ramp_after(shot.cues, at), frame - shot.cues[at].frame)
}

// `found` is the whole `total`, or else a part of it that's enough.
pub spec fn counts(found: Int, total: Int, enough: Int) -> Bool {
  0 <= found <= total and (found == total or found >= enough)
}

// Counts the misleading frames among the steps `from..to` of a ramp.
pub spec fn misleading_steps(rate: Turn, shutter: Shutter, ramp: Ramp, from: Int, to: Int) -> Int {
  range_list(from, to)
    .count(step => ramp.frames > 0 and seen(rate, shutter, ramp, step).is_misleading)
}

pub spec fn misleading_in_ramp(rate: Turn, shutter: Shutter, ramp: Ramp) -> Int {
  misleading_steps(rate, shutter, ramp, 0, ramp.frames)
}

// Counts one wheel's misleading frames in the first `legs` legs.
pub spec fn misleading_in_legs(shot: Shot, wheel: Wheel, legs: Int) -> Int {
  require legs < shot.cues.size

  range_list(0, legs)
    .sum(at => misleading_in_ramp(per_tick(shot, wheel), shot.shutter, ramp_after(shot.cues, at)))
}

pub spec fn misleading_for(shot: Shot, wheel: Wheel) -> Int {
  misleading_in_legs(shot, wheel, shot.cues.size - 1)
}

pub spec fn misleading_frames(shot: Shot) -> Int {
  claim result >= 0

  shot.wheels.sum(wheel => misleading_for(shot, wheel))
}

// What a speed is multiplied by: `top / bottom`.
pub spec data Factor { top: Int, bottom: Int } where bottom > 0

// Every turn is in proportion to the speed.
pub spec fn Turn.times(self, factor: Factor) -> Turn {
  Turn { top: @top * factor.top, bottom: @bottom * factor.bottom }
}

// Every factor from `least / per` to `most / per`, ends included.
pub spec data Range { least: Int, most: Int, per: Int }

pub spec fn Range.is_sound(self) -> Bool { 0 <= @least <= @most and @most > 0 and @per > 0 }

pub spec fn Range.has(self, factor: Factor) -> Bool {
  @least * factor.bottom <= factor.top * @per <= @most * factor.bottom
}

pub spec fn within(drift: Percent) -> Range {
  whole = 100 * drift.bottom
  Range { least: whole - drift.top, most: whole + drift.top, per: whole }
}

pub spec fn could_look(
  rate: Turn,
  shutter: Shutter,
  ramp: Ramp,
  step: Int,
  range: Range,
  wanted: Look,
) -> Bool {
  opaque

  ramp.frames > 0 and any factor: Factor {
    range.has(factor) and seen(rate.times(factor), shutter, ramp, step) == wanted
  }
}

pub spec fn could_mislead(
  rate: Turn,
  shutter: Shutter,
  ramp: Ramp,
  step: Int,
  range: Range,
) -> Bool {
  opaque

  ramp.frames > 0 and any factor: Factor {
    range.has(factor) and seen(rate.times(factor), shutter, ramp, step).is_misleading
  }
}

pub spec fn is_at_risk(
  rate: Turn,
  shutter: Shutter,
  ramp: Ramp,
  step: Int,
  drift: Percent?,
) -> Bool {
  drift is some(percent)
    and ramp.frames > 0
    and not seen(rate, shutter, ramp, step).is_misleading
    and could_mislead(rate, shutter, ramp, step, within(percent))
}

// Whether a wheel is at risk in a frame that's between cue `at` and the next.
pub spec fn is_at_risk_in(shot: Shot, wheel: Wheel, at: Int, frame: Int) -> Bool {
  require is_in_leg(shot, at, frame)

  is_at_risk(
    per_tick(shot, wheel),
    shot.shutter,
    ramp_after(shot.cues, at),
    frame - shot.cues[at].frame,
    shot.drift,
  )
}

// A wheel that the drift could freeze is never passed as safe, however blurred it is.
pub proof fn could_freeze_is_unsafe(shot: Shot, wheel: Wheel, at: Int, frame: Int, factor: Factor) {
  require is_in_leg(shot, at, frame), shot.drift is some(drift) and within(drift).has(factor)
  require spokes_per_frame(shot, wheel, at, frame).times(factor).is_whole_spokes()

  claim seen_in(shot, wheel, at, frame).is_misleading or is_at_risk_in(shot, wheel, at, frame)

  (rate, ramp, step) =
    (per_tick(shot, wheel), ramp_after(shot.cues, at), frame - shot.cues[at].frame)
  prove spokes_per_frame(shot, wheel, at, frame) == advance(rate, ramp, step)
  prove advance(rate, ramp, step).times(factor) == advance(rate.times(factor), ramp, step)
  prove seen(rate.times(factor), shot.shutter, ramp, step) is :frozen
}

pub proof fn a_stop_is_safe(shot: Shot, wheel: Wheel, at: Int, frame: Int) {
  require is_in_leg(shot, at, frame), shot.cues[at].speed == 0, shot.cues[at + 1].speed == 0

  claim not is_at_risk_in(shot, wheel, at, frame)
}

// Whether a wheel could have this look in a frame, within the shot's drift.
pub spec fn could_look_in(shot: Shot, wheel: Wheel, frame: Int, wanted: Look) -> Bool {
  opaque

  shot.drift is some(drift) and any at in 0..shot.cues.size - 1 {
    is_in_leg(shot, at, frame)
      and could_look(
        per_tick(shot, wheel),
        shot.shutter,
        ramp_after(shot.cues, at),
        frame - shot.cues[at].frame,
        within(drift),
        wanted,
      )
  }
}

// Counts the frames at risk among the first `steps` of a ramp.
pub spec fn risky_steps(
  rate: Turn,
  shutter: Shutter,
  ramp: Ramp,
  steps: Int,
  drift: Percent?,
) -> Int {
  range_list(0, steps).count(step => is_at_risk(rate, shutter, ramp, step, drift))
}

pub spec fn risky_in_ramp(rate: Turn, shutter: Shutter, ramp: Ramp, drift: Percent?) -> Int {
  risky_steps(rate, shutter, ramp, ramp.frames, drift)
}

// Counts one wheel's frames at risk in the first `legs` legs.
pub spec fn risky_in_legs(shot: Shot, wheel: Wheel, legs: Int) -> Int {
  require legs < shot.cues.size

  range_list(0, legs).sum(
    at => risky_in_ramp(per_tick(shot, wheel), shot.shutter, ramp_after(shot.cues, at), shot.drift)
  )
}

pub spec fn risky_for(shot: Shot, wheel: Wheel) -> Int {
  risky_in_legs(shot, wheel, shot.cues.size - 1)
}

pub spec fn risky_frames(shot: Shot) -> Int {
  claim result >= 0
  claim if shot.drift is none { result == 0 }

  shot.wheels.sum(wheel => risky_for(shot, wheel))
}

// The total that the search tries to lower.
pub spec fn score(shot: Shot) -> Int { 2 * misleading_frames(shot) + risky_frames(shot) }

// Twice the distance from the start of the shot to cue `at`, in ticks times frames.
pub spec fn distance_to(cues: [Cue], at: Int) -> Int {
  require 0 <= at < cues.size

  if at == 0 { return 0 }
  ramp = ramp_after(cues, at - 1)
  distance_to(cues, at - 1) + ramp.frames * (ramp.first_speed + ramp.last_speed)
}

// How far a wheel has turned by the start of a frame that's between cue `at` and the next.
pub spec fn position(shot: Shot, wheel: Wheel, at: Int, frame: Int) -> Turn {
  require is_in_leg(shot, at, frame)

  rate = per_tick(shot, wheel)
  ramp = ramp_after(shot.cues, at)
  Turn {
    top: rate.top
      * (distance_to(shot.cues, at) * ramp.frames + distance(ramp, frame - shot.cues[at].frame, 1)),
    bottom: rate.bottom * 2 * ramp.frames,
  }
}

// From one frame to the next, a wheel's position gains just the advance that its look is judged by.
// That holds across a cue or a jump too.
pub proof fn position_gains_advance(shot: Shot, wheel: Wheel, at: Int, frame: Int, next: Int) {
  require is_in_leg(shot, at, frame), is_in_leg(shot, next, frame + 1)

  spec before = position(shot, wheel, at, frame)
  spec after = position(shot, wheel, next, frame + 1)
  spec moved =
    advance(per_tick(shot, wheel), ramp_after(shot.cues, at), frame - shot.cues[at].frame)
  claim before.bottom == moved.bottom
  claim after.top * before.bottom == (before.top + moved.top) * after.bottom

  if next < at { shot.cues_in_order(next + 1, at) }
  if next > at {
    // The next frame starts a leg, so both sides are the whole way to its cue.
    jumps_go_nowhere(shot, at + 1, next)
    rate = per_tick(shot, wheel)
    whole_way = rate.top * distance_to(shot.cues, at + 1)
    frames = ramp_after(shot.cues, at).frames
    prove frame + 1 == shot.cues[at + 1].frame, frame + 1 == shot.cues[next].frame
    prove before.top + moved.top == whole_way * frames
    prove after.top == whole_way * ramp_after(shot.cues, next).frames
  }
}

proof fn jumps_go_nowhere(shot: Shot, first: Int, last: Int) {
  require 0 <= first <= last < shot.cues.size, shot.cues[first].frame == shot.cues[last].frame

  claim distance_to(shot.cues, first) == distance_to(shot.cues, last)

  if first < last { jumps_go_nowhere(shot, first, last - 1) }
}
