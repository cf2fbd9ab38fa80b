// Finds the steady speeds, around a planned one, at which no wheel misleads.
import ./fraction { Positive }
import ./motion { Motion }
import ./shot { Leg, Shot }
import ./sweep { Factors, Zone }
import ./wide { Wide }

// In ticks. Every speed between the two is safe, whether or not it's a whole number of them.
pub data SafeSpeeds { slowest: Wide, fastest: Wide }

// Returns none if the speed itself misleads.
pub fn around(shot: Shot, speed: Positive) -> SafeSpeeds? {
  require not shot.wheels.is_empty()

  motions = shot.wheels.map(wheel => Motion(shot, wheel))
  planned = Wide(speed)
  if not are_safe(motions, planned, planned) { return none }
  SafeSpeeds { slowest: slowest_safe(motions, planned), fastest: fastest_safe(motions, planned) }
}

fn slowest_safe(motions: [Motion], planned: Wide) -> Wide {
  if are_safe(motions, Wide(0), planned) { return Wide(0) }

  var unsafe = Wide(0), safe = copy planned
  while unsafe.plus(Wide(1)).is_below(safe) {
    middle = halfway(unsafe, safe)
    if are_safe(motions, middle, planned) { safe = middle } else { unsafe = middle }
  }

  safe
}

fn fastest_safe(motions: [Motion], planned: Wide) -> Wide {
  // This ends, since every wheel freezes again at some higher speed.
  var safe = copy planned, unsafe = planned.plus(planned)
  while are_safe(motions, planned, unsafe) { unsafe = unsafe.plus(unsafe) }

  while safe.plus(Wide(1)).is_below(unsafe) {
    middle = halfway(safe, unsafe)
    if are_safe(motions, planned, middle) { safe = middle } else { unsafe = middle }
  }

  safe
}

fn halfway(low: Wide, high: Wide) -> Wide { low.plus(high).divide(Wide(2)).0 }

// A steady speed is a speed of one tick, multiplied by its number of ticks.
fn are_safe(motions: [Motion], slowest: Wide, fastest: Wide) -> Bool {
  one_tick = Leg { start: 0, frames: 1, first_speed: 1, last_speed: 1 }
  factors = Factors { least: slowest, most: fastest, per: Wide(1) }
  motions.all(wheel => wheel.sweep(one_tick, 0, factors).hazard(Zone.all) is none)
}
