// Finds a wheel's frames that look right as planned, but could mislead within the shot's drift.
part proofs/probes

import ./fraction { Natural }
import ./halves { Probe, Question }
import ./ideal { counts, ramp_of }
import ./look { Look, Zone }
import ./motion { Motion }
import ./proofs/sweeps { Course }
import ./runs { Run, covers, listed_frames }
import ./shot { Leg, Percent, Shot, Wheel }
import ./sweep { Factors, Hazard, Sweep }

// Frames that are all at risk, so its value is always true.
pub type Risk = Run<Bool>

// Returns what the report lists for one wheel.
pub fn of_wheel(shot: Shot, wheel: Wheel) -> List<Risk> {
  // A frame is listed just if it's at risk.
  claim every at in 0..shot.cues.size - 1 {
    every frame in shot.cues[at].frame..shot.cues[at + 1].frame {
      covers(result, frame) == ideal.is_at_risk_in(shot, wheel, at, frame)
    }
  }

  claim every run in result { run.first < run.end <= shot.frame_count() }

  // They're in order, and no two touch.
  claim every at in 1..result.size { result[at - 1].end < result[at].first }

  claim listed_frames(result) == ideal.risky_for(shot, wheel)

  drift = shot.drift else return []
  runs.find(frames_at_risk(shot, wheel, drift), is_at_risk => is_at_risk)
}

// Each frame of the first `legs` legs has its own answer.
spec fn are_marked(found: [Bool], shot: Shot, wheel: Wheel, legs: Int) -> Bool {
  require legs < shot.cues.size

  every at in 0..legs {
    every frame in shot.cues[at].frame..shot.cues[at + 1].frame {
      frame < found.size and found[frame] == ideal.is_at_risk_in(shot, wheel, at, frame)
    }
  }
}

fn frames_at_risk(shot: Shot, wheel: Wheel, drift: Percent) -> List<Bool> {
  proved require shot.drift == drift

  claim result.size == shot.frame_count()
  claim are_marked(result, shot, wheel, shot.cues.size - 1)
  claim result.count(is_at_risk => is_at_risk) == ideal.risky_for(shot, wheel)

  turning = Motion(shot, wheel)
  factors = sweep.factors_within(drift)
  var found = List<Bool>()
  found.reserve(shot.frame_count())
  for at, leg in shot.legs() {
    invariant found.size == shot.cues[at].frame, are_marked(found, shot, wheel, at)
    invariant found.count(is_at_risk => is_at_risk) == ideal.risky_in_legs(shot, wheel, at)

    if leg.frames == 0 { continue }

    question = CouldMislead { wheel: turning, leg, factors }
    for step, is_unsafe in halves.answers(question, leg.frames) {
      invariant found.size == leg.start + step, are_marked(found, shot, wheel, at)
      invariant every frame in leg.start..found.size {
        found[frame] == ideal.is_at_risk_in(shot, wheel, at, frame)
      }

      invariant found.count(is_at_risk => is_at_risk)
        == ideal.risky_in_legs(shot, wheel, at)
          + ideal.risky_steps(turning.rate(), shot.shutter, ramp_of(leg), step, drift)

      found.push(is_unsafe and not turning.look(leg, step).is_misleading)
    }
  }

  found
}

// Whether any of the frames `first..end` could.
spec fn some_could_look(shot: Shot, wheel: Wheel, first: Int, end: Int, seen: Look) -> Bool {
  any frame in first..end { ideal.could_look_in(shot, wheel, frame, seen) }
}

// Returns every misleading look that some frame of the run could take, in the report's order.
pub fn could_look(shot: Shot, wheel: Wheel, run: Risk) -> List<Look> {
  require run.end <= shot.frame_count()

  claim every seen: Look {
    result.has(seen)
      == (seen.is_misleading and some_could_look(shot, wheel, run.first, run.end, seen))
  }

  var found = List<Zone>(), frame = run.first
  while frame < run.end {
    invariant run.first <= frame, frame <= run.end or frame == run.first
    invariant every zone: Zone {
      found.has(zone) == some_could_look(shot, wheel, run.first, frame, zone.look)
    }

    (zones, end) = zones_in_leg(shot, wheel, frame, run.end)
    found.append(zones)
    frame = end
  }

  Zone.all.filter(zone => found.has(zone)).map(zone => zone.look)
}

// Goes from frame `from` to the end of its leg, or to `limit` if that's sooner. Returns the zones
// that those frames could be in, and where they end.
fn zones_in_leg(shot: Shot, wheel: Wheel, from: Natural, limit: Natural) -> (List<Zone>, Natural) {
  require from < limit <= shot.frame_count()

  claim from < result.1 <= limit
  claim every zone: Zone {
    result.0.has(zone) == some_could_look(shot, wheel, from, result.1, zone.look)
  }

  drift = shot.drift else return ([], limit)
  turning = Motion(shot, wheel)
  factors = sweep.factors_within(drift)
  leg = shot.leg_at(from)
  end = min(limit, leg.start + leg.frames)
  question = CouldMislead { wheel: turning, leg, factors }
  first = question.probe(from - leg.start)
  last = question.probe(end - 1 - leg.start)
  var zones = List<Zone>()
  for at, zone in Zone.all {
    invariant every each: Zone {
      zones.has(each)
        == (Int(each) < at and question.course().some_could_look(first.step, last.step, each))
    }

    if could_look_in(question, zone, first, last) { zones.push(zone) }
  }

  prove every zone: Zone {
    some_could_look(shot, wheel, from, end, zone.look)
      == question.course().some_could_look(first.step, last.step, zone)
  } by {
    steps_are_frames(shot, wheel, question.course(), leg, from, end, zone)
  }

  (zones, end)
}

// Whether any frame from `first` to `last` could, including those two.
fn could_look_in(
  question: CouldMislead,
  zone: Zone,
  first: Probe<Contact>,
  last: Probe<Contact>,
) -> Bool {
  proved require first.step <= last.step, question.is_true(first), question.is_true(last)

  spec course = question.course()
  claim result == course.some_could_look(first.step, last.step, zone)

  proof sweeps.looks_just_if_touching(course, first.step, zone)
  proof sweeps.looks_just_if_touching(course, last.step, zone)
  if first.clue.swept.could_look(zone) or last.clue.swept.could_look(zone) { return true }

  frames = last.step - first.step
  if frames <= 1 { return false }
  if first.clue.swept.avoids_until(last.clue.swept, [zone]) {
    prove every step in first.step + 1..last.step { not course.could_look(step, zone) } by {
      sweeps.misses_between(course, first.step, step, last.step, zone)
    }

    return false
  }

  middle = question.probe(first.step + frames / 2)
  could_look_in(question, zone, first, middle) or could_look_in(question, zone, middle, last)
}

// Counts a leg's frames that are misleading or at risk. It may stop once it has found `enough`.
pub fn count_unsafe(wheel: Motion, leg: Leg, drift: Percent, enough: Int) -> Int {
  claim counts(
    result,
    ideal.misleading_in_ramp(wheel.rate(), wheel.shutter, ramp_of(leg))
      + ideal.risky_in_ramp(wheel.rate(), wheel.shutter, ramp_of(leg), drift),
    enough,
  )

  if leg.frames == 0 or enough <= 0 { return 0 }

  factors = sweep.factors_within(drift)
  proof sweeps.unsafe_is_misleading_or_at_risk(wheel.course(leg, factors), drift, leg.frames)
  halves.count(CouldMislead { wheel, leg, factors }, leg.frames, enough)
}

// Whether a frame misleads at any of the factors, which it does if it's misleading or at risk.
data CouldMislead { wheel: read Motion, leg: Leg, factors: read Factors } where leg.frames > 0

// A frame's sweep, and a box that it touches.
data Contact { swept: Sweep, hazard: Hazard? }

CouldMislead is Question {
  Clue = Contact

  spec fn is_yes(self, step: Int) -> Bool { @course().could_mislead(step) }

  spec fn is_true(self, probe: Probe<Contact>) -> Bool { probe.clue.is_true(@course(), probe.step) }

  fn probe(self, step: Natural) -> Probe<Contact> {
    swept = @wheel.sweep(@leg, step, @factors)
    hazard = swept.hazard(Zone.all)
    proof sweeps.hazard_settles_it(@course(), step, hazard)
    Probe { step, is_yes: hazard is not none, clue: Contact { swept, hazard } }
  }

  fn are_alike(self, first: Probe<Contact>, last: Probe<Contact>) -> Bool {
    if not first.clue.agrees_with(last.clue) { return false }

    proof alike_between(@course(), first, last)
    true
  }
}

// Both touch the same box, or both miss every box in the same way.
fn Contact.agrees_with(self, other: Contact) -> Bool {
  claim if result { agree(self, other) }

  if @hazard is some(hazard) {
    return other.hazard is not none and other.swept.touches(hazard)
  }

  other.hazard is none and @swept.avoids_until(other.swept, Zone.all)
}
