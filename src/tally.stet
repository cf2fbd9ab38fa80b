// Counts and scores the frames that mislead or are at risk, over all of a shot's wheels.
import ./ideal { counts, ramp_of }
import ./motion { Motion }
import ./proofs/views { misleading_in, risky_in, views_in, views_of }
import ./risks
import ./shot { Leg, Percent, Shot }
import ./stretches

pub data Tally { misleading: Int, at_risk: Int }

// A misleading frame counts as this many frames at risk.
const misleading_weight = 2

pub fn Tally.score(self) -> Int { misleading_weight * @misleading + @at_risk }

pub fn motions_of(filmed: Shot) -> List<Motion> {
  claim views_of(result) == views_in(filmed)

  filmed.wheels.map(wheel => Motion(filmed, wheel))
}

pub fn of_shot(filmed: Shot) -> Tally {
  claim result.misleading == ideal.misleading_frames(filmed)
  claim result.at_risk == ideal.risky_frames(filmed)

  motions = motions_of(filmed)
  var misleading = 0, at_risk = 0
  for at, leg in filmed.legs() {
    invariant misleading == filmed.wheels.sum(wheel => ideal.misleading_in_legs(filmed, wheel, at))
    invariant at_risk == filmed.wheels.sum(wheel => ideal.risky_in_legs(filmed, wheel, at))

    proof views.leg_adds_its_frames(filmed, at + 1)
    proof views.leg_adds_its_risks(filmed, at + 1)
    all = unreachable_score(motions, leg)
    var found = as_planned(motions, leg, all)
    if filmed.drift is some(drift) { found = found.with_drift(motions, leg, drift, all) }
    misleading += found.misleading
    at_risk += found.at_risk
  }

  Tally { misleading, at_risk }
}

// Returns more than the leg could score, for a count that mustn't stop early.
pub fn unreachable_score(motions: [Motion], leg: Leg) -> Int {
  spec wheels = views_of(motions)
  claim 2 * misleading_in(wheels, ramp_of(leg)) < result
  claim every drift: Percent {
    2 * misleading_in(wheels, ramp_of(leg)) + risky_in(wheels, ramp_of(leg), drift) < result
  } by {
    views.frames_are_the_most(wheels, ramp_of(leg), drift)
  }

  Tally { misleading: motions.size * leg.frames, at_risk: 0 }.score() + 1
}

// Counts a leg's misleading frames. It may stop once they score `enough`.
pub fn as_planned(motions: [Motion], leg: Leg, enough: Int) -> Tally {
  claim counts(2 * result.misleading, 2 * misleading_in(views_of(motions), ramp_of(leg)), enough)
  claim result.at_risk == 0

  wanted = enough.ceil_div(misleading_weight)
  var misleading = 0
  for at, wheel in motions {
    invariant counts(misleading, misleading_in(views_of(motions)[..at], ramp_of(leg)), wanted)

    misleading += stretches.count_misleading(wheel, leg, wanted - misleading)
  }

  Tally { misleading, at_risk: 0 }
}

// Takes a leg's whole tally as planned, and adds its frames at risk. It may stop once the two
// together score `enough`.
pub fn Tally.with_drift(self, motions: [Motion], leg: Leg, drift: Percent, enough: Int) -> Tally {
  spec wheels = views_of(motions)
  proved require @misleading == misleading_in(wheels, ramp_of(leg)), @at_risk == 0
  proved require 2 * @misleading < enough

  claim result.misleading == @misleading
  claim counts(result.at_risk, risky_in(wheels, ramp_of(leg), drift), enough - 2 * @misleading)

  // The unsafe frames are the misleading ones and those at risk.
  wanted = @misleading + (enough - @score())
  var unsafe = 0
  for at, wheel in motions {
    invariant counts(
      unsafe,
      misleading_in(wheels[..at], ramp_of(leg)) + risky_in(wheels[..at], ramp_of(leg), drift),
      wanted,
    )

    unsafe += risks.count_unsafe(wheel, leg, drift, wanted - unsafe)
  }

  Tally { ..self, at_risk: unsafe - @misleading }
}
