// Finds the steady speeds, around a planned one, at which no wheel misleads.
import ./fraction { Positive }
import ./ideal { Range }
import ./look { Zone }
import ./motion { Motion }
import ./proofs/sweeps
import ./shot { Leg, Shot }
import ./sweep { Factors }
import ./wide { Wide }

// In ticks. Every speed between the two is safe, whether or not it's a whole number of them.
pub data SafeSpeeds { slowest: Wide, fastest: Wide }

// Whether some wheel misleads at some steady speed from `slowest` to `fastest` ticks, whole or not.
spec fn misleads_from(shot: Shot, slowest: Int, fastest: Int) -> Bool {
  any wheel in shot.wheels {
    ideal.could_mislead(
      ideal.per_tick(shot, wheel),
      shot.shutter,
      ideal.Ramp { frames: 1, first_speed: 1, last_speed: 1 },
      0,
      Range { least: slowest, most: fastest, per: 1 },
    )
  }
}

// Returns none if the speed itself misleads.
pub fn around(shot: Shot, speed: Positive) -> SafeSpeeds? {
  require not shot.wheels.is_empty()

  claim (result is none) == misleads_from(shot, speed, speed)
  claim if result is some(safe) {
    safe.slowest.value() <= speed <= safe.fastest.value()
      and not misleads_from(shot, safe.slowest.value(), safe.fastest.value())
  }

  // A tick more, either way, would take in a speed that misleads.
  claim if result is some(safe) {
    (safe.slowest.value() == 0 or misleads_from(shot, safe.slowest.value() - 1, speed))
      and misleads_from(shot, speed, safe.fastest.value() + 1)
  }

  planned = Wide(speed)
  if not are_safe(shot, planned, planned) { return none }

  safe = SafeSpeeds { slowest: slowest_safe(shot, planned), fastest: fastest_safe(shot, planned) }
  safe
}

fn slowest_safe(shot: Shot, planned: Wide) -> Wide {
  spec speed = planned.value()
  proved require speed > 0, not misleads_from(shot, speed, speed)

  claim result.value() <= speed and not misleads_from(shot, result.value(), speed)
  claim result.value() == 0 or misleads_from(shot, result.value() - 1, speed)

  if are_safe(shot, Wide(0), planned) { return Wide(0) }

  var unsafe = Wide(0), safe = copy planned
  while unsafe.plus(Wide(1)).is_below(safe) {
    invariant misleads_from(shot, unsafe.value(), speed),
      not misleads_from(shot, safe.value(), speed)

    middle = halfway(unsafe, safe)
    if are_safe(shot, middle, planned) { safe = middle } else { unsafe = middle }
  }

  safe
}

fn fastest_safe(shot: Shot, planned: Wide) -> Wide {
  spec speed = planned.value()
  proved require speed > 0, not misleads_from(shot, speed, speed)

  claim result.value() >= speed and not misleads_from(shot, speed, result.value())
  claim misleads_from(shot, speed, result.value() + 1)

  // This ends, since every wheel freezes again at some higher speed.
  var safe = copy planned, unsafe = planned.plus(planned)
  while are_safe(shot, planned, unsafe) {
    invariant speed < unsafe.value()

    unsafe = unsafe.plus(unsafe)
  }

  while safe.plus(Wide(1)).is_below(unsafe) {
    invariant speed <= safe.value() < unsafe.value()
    invariant misleads_from(shot, speed, unsafe.value()),
      not misleads_from(shot, speed, safe.value())

    middle = halfway(safe, unsafe)
    if are_safe(shot, planned, middle) { safe = middle } else { unsafe = middle }
  }

  safe
}

fn halfway(low: Wide, high: Wide) -> Wide { low.plus(high).divide(Wide(2)).0 }

// A steady speed is a speed of one tick, multiplied by its number of ticks.
fn are_safe(shot: Shot, slowest: Wide, fastest: Wide) -> Bool {
  claim result == not misleads_from(shot, slowest.value(), fastest.value())

  one_tick = Leg { start: 0, frames: 1, first_speed: 1, last_speed: 1 }
  factors = Factors { least: slowest, most: fastest, per: Wide(1) }
  for wheel in shot.wheels {
    turning = Motion(shot, wheel)
    hazard = turning.sweep(one_tick, 0, factors).hazard(Zone.all)
    proof sweeps.hazard_settles_it(turning.course(one_tick, factors), 0, hazard)
    if hazard is not none { return false }
  }

  true
}
