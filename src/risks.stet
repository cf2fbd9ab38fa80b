// Finds a wheel's frames that look right as planned, but could mislead within the shot's drift.
// Everything here goes by halving a leg, so that a long one costs little more than a short one.
part proofs/probes

import ./fraction { Natural }
import ./ideal { counts, ramp_of }
import ./look { Look }
import ./motion { Motion }
import ./proofs/sweeps { Course }
import ./shot { Leg, Percent, Shot, Wheel }
import ./sweep { Factors, Hazard, Sweep, Zone }

// The frames `first..end`, which are all at risk.
pub data Run { first: Size, end: Size }

// Returns what the report lists for one wheel.
pub fn of_wheel(shot: Shot, wheel: Wheel) -> List<Run> {
  // A frame is listed just if it's at risk.
  claim every at in 0..shot.cues.size - 1 {
    every frame in shot.cues[at].frame..shot.cues[at + 1].frame {
      covers(result, frame) == ideal.is_at_risk_in(shot, wheel, at, frame)
    }
  }

  claim every run in result { run.first < run.end <= shot.frame_count() }
  claim are_apart(result)
  claim listed_frames(result) == ideal.risky_for(shot, wheel)

  drift = shot.drift else return []
  runs_of(frames_at_risk(shot, wheel, drift))
}

spec fn covers(runs: [Run], frame: Int) -> Bool {
  any run in runs { run.first <= frame < run.end }
}

// They're in order, and no two touch.
spec fn are_apart(runs: [Run]) -> Bool {
  every at in 1..runs.size { runs[at - 1].end < runs[at].first }
}

spec fn listed_frames(runs: [Run]) -> Int { runs.sum(run => run.end - run.first) }

// Each frame of the first `legs` legs has its own answer.
spec fn are_marked(found: [Bool], shot: Shot, wheel: Wheel, legs: Int) -> Bool {
  require legs < shot.cues.size

  every at in 0..legs {
    every frame in shot.cues[at].frame..shot.cues[at + 1].frame {
      frame < found.size and found[frame] == ideal.is_at_risk_in(shot, wheel, at, frame)
    }
  }
}

fn frames_at_risk(shot: Shot, wheel: Wheel, drift: Percent) -> List<Bool> {
  proved require shot.drift == drift

  claim result.size == shot.frame_count()
  claim are_marked(result, shot, wheel, shot.cues.size - 1)
  claim result.count(is_at_risk => is_at_risk) == ideal.risky_for(shot, wheel)

  turning = Motion(shot, wheel)
  var found = List<Bool>()
  found.reserve(shot.frame_count())
  for at, leg in shot.legs() {
    invariant found.size == shot.cues[at].frame, are_marked(found, shot, wheel, at)
    invariant found.count(is_at_risk => is_at_risk) == ideal.risky_in_legs(shot, wheel, at)

    if leg.frames == 0 { continue }

    for step, is_unsafe in unsafe_frames(turning, leg, sweep.factors_within(drift)) {
      invariant found.size == leg.start + step, are_marked(found, shot, wheel, at)
      invariant every frame in leg.start..found.size {
        found[frame] == ideal.is_at_risk_in(shot, wheel, at, frame)
      }

      invariant found.count(is_at_risk => is_at_risk)
        == ideal.risky_in_legs(shot, wheel, at)
          + ideal.risky_steps(turning.rate(), shot.shutter, ramp_of(leg), step, drift)

      found.push(is_unsafe and not turning.look(leg, step).is_misleading)
    }
  }

  found
}

// Returns whether each frame of a leg could mislead.
fn unsafe_frames(wheel: Motion, leg: Leg, factors: Factors) -> List<Bool> {
  require leg.frames > 0

  claim result.size == leg.frames and wheel.course(leg, factors).is_marked(result)

  var found = List<Bool>()
  found.reserve(leg.frames)
  last = probe(wheel, leg, leg.frames - 1, factors)
  mark_before(edit found, wheel, leg, factors, probe(wheel, leg, 0, factors), last)
  found.push(last.hazard is not none)
  found
}

// Adds the frames from `first` up to but not including `last`.
fn mark_before(
  edit found: List<Bool>,
  wheel: Motion,
  leg: Leg,
  factors: Factors,
  first: Probe,
  last: Probe,
) {
  proved require are_ends(wheel, leg, factors, first, last)
  proved require found.size == first.step, wheel.course(leg, factors).is_marked(found)

  claim found.size == last.step and wheel.course(leg, factors).is_marked(found)

  frames = last.step - first.step
  if frames <= 1 or first.agrees_with(last) {
    proof alike_between(wheel.course(leg, factors), first, last)
    found.grow_by(frames, first.hazard is not none)
    return
  }

  middle = probe(wheel, leg, first.step + frames / 2, factors)
  mark_before(edit found, wheel, leg, factors, first, middle)
  mark_before(edit found, wheel, leg, factors, middle, last)
}

fn runs_of(at_risk: [Bool]) -> List<Run> {
  claim every frame in 0..at_risk.size {
    if at_risk[frame] { covers(result, frame) }
  }

  claim every run in result {
    run.first < run.end <= at_risk.size and every frame in run.first..run.end { at_risk[frame] }
  }

  claim are_apart(result)
  claim listed_frames(result) == at_risk.count(is_at_risk => is_at_risk)

  var found = List<Run>(), first = 0
  while first < at_risk.size {
    invariant listed_frames(found) == at_risk[..first].count(is_at_risk => is_at_risk)
    invariant every run in found { run.end <= first }
    invariant every run in found {
      if run.end == first and first < at_risk.size { not at_risk[first] }
    }

    end = end_of_run(at_risk, first)
    if at_risk[first] { found.push(Run { first, end }) }
    first = end
  }

  found
}

fn end_of_run(at_risk: [Bool], first: Size) -> Size {
  require first < at_risk.size

  claim first < result <= at_risk.size
  claim every frame in first..result { at_risk[frame] == at_risk[first] }
  claim result == at_risk.size or at_risk[result] != at_risk[first]

  var end = first + 1
  while end < at_risk.size and at_risk[end] == at_risk[first] { end += 1 }
  end
}

// Whether any of the frames `first..end` could.
spec fn some_could_look(shot: Shot, wheel: Wheel, first: Int, end: Int, seen: Look) -> Bool {
  any frame in first..end { ideal.could_look_in(shot, wheel, frame, seen) }
}

// Returns every misleading look that some frame of the run could take, in the report's order.
pub fn could_look(shot: Shot, wheel: Wheel, run: Run) -> List<Look> {
  require run.end <= shot.frame_count()

  claim every seen: Look {
    result.has(seen)
      == (seen.is_misleading and some_could_look(shot, wheel, run.first, run.end, seen))
  }

  var found = List<Zone>(), frame = run.first
  while frame < run.end {
    invariant run.first <= frame, frame <= run.end or frame == run.first
    invariant every zone: Zone {
      found.has(zone) == some_could_look(shot, wheel, run.first, frame, zone.look)
    }

    (zones, end) = zones_in_leg(shot, wheel, frame, run.end)
    found.append(zones)
    frame = end
  }

  Zone.all.filter(zone => found.has(zone)).map(zone => zone.look)
}

// Goes from frame `from` to the end of its leg, or to `limit` if that's sooner. Returns the zones
// that those frames could be in, and where they end.
fn zones_in_leg(shot: Shot, wheel: Wheel, from: Natural, limit: Natural) -> (List<Zone>, Natural) {
  require from < limit <= shot.frame_count()

  claim from < result.1 <= limit
  claim every zone: Zone {
    result.0.has(zone) == some_could_look(shot, wheel, from, result.1, zone.look)
  }

  drift = shot.drift else return ([], limit)
  turning = Motion(shot, wheel)
  factors = sweep.factors_within(drift)
  leg = shot.leg_at(from)
  end = min(limit, leg.start + leg.frames)
  first = probe(turning, leg, from - leg.start, factors)
  last = probe(turning, leg, end - 1 - leg.start, factors)
  var zones = List<Zone>()
  for at, zone in Zone.all {
    invariant every each: Zone {
      zones.has(each)
        == (Int(each) < at
          and turning.course(leg, factors).some_could_look(first.step, last.step, each))
    }

    if could_look_in(turning, leg, factors, zone, first, last) { zones.push(zone) }
  }

  prove every zone: Zone {
    some_could_look(shot, wheel, from, end, zone.look)
      == turning.course(leg, factors).some_could_look(first.step, last.step, zone)
  } by {
    steps_are_frames(shot, wheel, turning.course(leg, factors), leg, from, end, zone)
  }

  (zones, end)
}

// Whether any frame from `first` to `last` could, including those two.
fn could_look_in(
  wheel: Motion,
  leg: Leg,
  factors: Factors,
  zone: Zone,
  first: Probe,
  last: Probe,
) -> Bool {
  proved require are_ends(wheel, leg, factors, first, last)

  spec course = wheel.course(leg, factors)
  claim result == course.some_could_look(first.step, last.step, zone)

  proof sweeps.looks_just_if_touching(course, first.step, zone)
  proof sweeps.looks_just_if_touching(course, last.step, zone)
  if first.swept.could_look(zone) or last.swept.could_look(zone) { return true }

  frames = last.step - first.step
  if frames <= 1 { return false }
  if first.swept.avoids_until(last.swept, [zone]) {
    prove every step in first.step + 1..last.step { not course.could_look(step, zone) } by {
      sweeps.misses_between(course, first.step, step, last.step, zone)
    }

    return false
  }

  middle = probe(wheel, leg, first.step + frames / 2, factors)
  could_look_in(wheel, leg, factors, zone, first, middle)
    or could_look_in(wheel, leg, factors, zone, middle, last)
}

// A frame of a leg, with its sweep and a box that it touches.
data Probe { step: Natural, swept: Sweep, hazard: Hazard? }

fn probe(wheel: Motion, leg: Leg, step: Natural, factors: Factors) -> Probe {
  require step < leg.frames

  claim result.step == step and result.is_true(wheel.course(leg, factors))

  swept = wheel.sweep(leg, step, factors)
  hazard = swept.hazard(Zone.all)
  proof sweeps.hazard_settles_it(wheel.course(leg, factors), step, hazard)
  Probe { step, swept, hazard }
}

// If two frames agree, then those between them are as safe or unsafe as they are.
fn Probe.agrees_with(self, other: Probe) -> Bool {
  claim if result { agree(self, other) }

  if @hazard is some(hazard) {
    return other.hazard is not none and other.swept.touches(hazard)
  }

  other.hazard is none and @swept.avoids_until(other.swept, Zone.all)
}

fn Probe.count(self) -> Int {
  if @hazard is none { 0 } else { 1 }
}

// Counts a leg's frames that are misleading or at risk. It may stop once it has found `enough`.
pub fn count_unsafe(wheel: Motion, leg: Leg, drift: Percent, enough: Int) -> Int {
  claim counts(
    result,
    ideal.misleading_in_ramp(wheel.rate(), wheel.shutter, ramp_of(leg))
      + ideal.risky_in_ramp(wheel.rate(), wheel.shutter, ramp_of(leg), drift),
    enough,
  )

  if leg.frames == 0 or enough <= 0 { return 0 }

  factors = sweep.factors_within(drift)
  proof sweeps.unsafe_is_misleading_or_at_risk(wheel.course(leg, factors), drift, leg.frames)
  last = probe(wheel, leg, leg.frames - 1, factors)
  if leg.frames == 1 or last.count() >= enough { return last.count() }

  first = probe(wheel, leg, 0, factors)
  ends = first.count() + last.count()
  ends + count_between(wheel, leg, factors, first, last, enough - ends)
}

// Counts the frames after `first` and before `last`.
fn count_between(
  wheel: Motion,
  leg: Leg,
  factors: Factors,
  first: Probe,
  last: Probe,
  enough: Int,
) -> Int {
  proved require are_ends(wheel, leg, factors, first, last), first.step < last.step

  claim counts(result, wheel.course(leg, factors).unsafe_steps(first.step + 1, last.step), enough)

  frames = last.step - first.step - 1
  if frames == 0 or enough <= 0 { return 0 }
  if first.agrees_with(last) {
    proof alike_between(wheel.course(leg, factors), first, last)
    return frames * first.count()
  }

  middle = probe(wheel, leg, (first.step + last.step) / 2, factors)
  count =
    middle.count() + count_between(wheel, leg, factors, first, middle, enough - middle.count())
  count + count_between(wheel, leg, factors, middle, last, enough - count)
}
