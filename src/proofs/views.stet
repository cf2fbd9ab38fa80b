// What a leg's frames add up to over all the wheels, and why a shot's totals are those of its legs.
import ../ideal { Ramp, Turn }
import ../motion { Motion }
import ../shot { Percent, Shot, Shutter }

// A Motion whose numbers have no limit.
pub spec data View { rate: Turn, shutter: Shutter }

pub spec fn views_of(motions: [Motion]) -> [View] {
  motions.map(wheel => View { rate: wheel.rate(), shutter: wheel.shutter })
}

pub spec fn views_in(filmed: Shot) -> [View] {
  filmed.wheels.map(wheel => View { rate: ideal.per_tick(filmed, wheel), shutter: filmed.shutter })
}

pub spec fn misleading_in(views: [View], ramp: Ramp) -> Int {
  opaque

  claim result >= 0

  views.sum(view => ideal.misleading_in_ramp(view.rate, view.shutter, ramp))
}

pub spec fn risky_in(views: [View], ramp: Ramp, drift: Percent?) -> Int {
  opaque

  claim result >= 0
  claim if drift is none { result == 0 }

  views.sum(view => ideal.risky_in_ramp(view.rate, view.shutter, ramp, drift))
}

// No frame is both misleading and at risk.
pub proof fn frames_are_the_most(views: [View], ramp: Ramp, drift: Percent?) {
  require ramp.frames >= 0

  claim misleading_in(views, ramp) + risky_in(views, ramp, drift) <= views.size * ramp.frames

  if views.size > 0 { frames_are_the_most(views[..views.size - 1], ramp, drift) }
}

pub proof fn leg_adds_its_frames(filmed: Shot, legs: Int) {
  require 0 < legs < filmed.cues.size

  spec ramp = ideal.ramp_after(filmed.cues, legs - 1)
  claim filmed.wheels.sum(wheel => ideal.misleading_in_legs(filmed, wheel, legs))
    == filmed.wheels.sum(wheel => ideal.misleading_in_legs(filmed, wheel, legs - 1))
      + misleading_in(views_in(filmed), ramp)

  unfold misleading_in(views_in(filmed), ramp)
}

pub proof fn leg_adds_its_risks(filmed: Shot, legs: Int) {
  require 0 < legs < filmed.cues.size

  spec ramp = ideal.ramp_after(filmed.cues, legs - 1)
  claim filmed.wheels.sum(wheel => ideal.risky_in_legs(filmed, wheel, legs))
    == filmed.wheels.sum(wheel => ideal.risky_in_legs(filmed, wheel, legs - 1))
      + risky_in(views_in(filmed), ramp, filmed.drift)
}
