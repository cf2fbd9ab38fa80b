import ./fraction { Fraction }
import ./samples { wagon, wagon_wheel }
import ./shot { Wheel }

fn ends(filmed: Shot, speed: Positive) -> Text {
  if around(filmed, speed) is some(safe) { "{safe.slowest}-{safe.fastest}" } else { "none" }
}

fn at_180(speed: Positive) -> Text { ends(wagon([(0, 0), (1, 0)]), speed) }

test at_180 {
  1    => "0-449"
  449  => "0-449"
  450  => "none"
  1050 => "1050-1449"
  1900 => "1800-1999"
  2000 => "none"
  2001 => "2001-2449"
  9500 => "9001-9999"
}

test "a wheel that freezes between two ticks ends the range" {
  // It's blurred at these speeds, and advances 7, 8 and 9 spokes at 73.5, 84 and 94.5 ticks.
  filmed = Shot { ..wagon([(0, 0), (1, 0)]), tick: Fraction(4, 7) }
  expect (ends(filmed, 80), ends(filmed, 90)) == ("74-83", "85-94")
}

test "the fastest may be too long for the machine's integers" {
  filmed = Shot { ..wagon([(0, 0), (1, 0)]), tick: Fraction(1, 5_000_000_000_000_000_000) }
  expect ends(filmed, 1) == "0-13499999999999999999"
}

type Speed = Int where 1 <= it <= 6000
type Degrees = Int where 30 <= it <= 360

test "each tick in the range looks right on both wheels, and the next one out doesn't" (
  speed: Speed,
  degrees: Degrees,
) {
  front = Wheel { name: "front", spokes: 10, circumference: Fraction(2) }
  filmed = Shot {
    ..wagon([(0, 0), (1, 0)], Fraction(degrees, 360)),
    wheels: [wagon_wheel(), front],
  }

  safe = around(filmed, speed) else {
    expect misleads(filmed, speed)
    return
  }

  slowest = safe.slowest.to_int() else panic("it's short")
  fastest = safe.fastest.to_int() else panic("it's short")
  expect slowest <= speed <= fastest
  for ticks in slowest..=fastest { expect not misleads(filmed, ticks) }
  expect slowest == 0 or misleads_within_a_tick(filmed, slowest - 1)
  expect misleads_within_a_tick(filmed, fastest)
}

fn misleads(filmed: Shot, speed: Int) -> Bool {
  steady = Shot { ..filmed, cues: wagon([(0, speed), (1, speed)]).cues }
  steady.wheels.any(wheel => motion.looks(steady, wheel)[0].is_misleading)
}

// Tries every part of a tick at which one of those wheels could change its look, and the halves.
fn misleads_within_a_tick(filmed: Shot, from: Int) -> Bool {
  parts = 2 * filmed.shutter.top
  finer = Shot { ..filmed, tick: filmed.tick.over(Fraction(parts)) }
  List.filled_by(parts + 1, part => misleads(finer, from * parts + part)).has(true)
}
