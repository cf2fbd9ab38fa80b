// Why the search may count a leg's misleading frames by halves.
import ../ideal { Ramp, Turn, advance, seen, smear, turn }
import ../look
import ../shot { Shutter }

// Two frames agree if they have the same look, the same whole spokes in their advance, and smears
// in the same band.
pub spec fn agree(rate: Turn, shutter: Shutter, ramp: Ramp, first: Int, last: Int) -> Bool {
  require ramp.frames > 0

  seen(rate, shutter, ramp, first) == seen(rate, shutter, ramp, last)
    and advance(rate, ramp, first).whole() == advance(rate, ramp, last).whole()
    and smear(rate, shutter, ramp, first).band() == smear(rate, shutter, ramp, last).band()
}

// The speed only goes one way in a ramp, so between two frames that agree, all look the same.
pub proof fn all_the_same(rate: Turn, shutter: Shutter, ramp: Ramp, first: Int, last: Int) {
  require ramp.frames > 0, agree(rate, shutter, ramp, first, last)
  require advance(rate, ramp, first).top >= 0, advance(rate, ramp, last).top >= 0

  claim every step in first..last {
    seen(rate, shutter, ramp, step) == seen(rate, shutter, ramp, first)
  } by {
    same_between(rate, shutter, ramp, first, step, last)
  }
}

proof fn same_between(rate: Turn, shutter: Shutter, ramp: Ramp, first: Int, step: Int, last: Int) {
  require first <= step <= last, ramp.frames > 0, agree(rate, shutter, ramp, first, last)
  require advance(rate, ramp, first).top >= 0, advance(rate, ramp, last).top >= 0

  claim seen(rate, shutter, ramp, step) == seen(rate, shutter, ramp, first)

  turns_in_order(rate, ramp, first, step, last, 1, 1)
  turns_in_order(rate, ramp, first, step, last, shutter.top, shutter.bottom)
  bands_are_unbroken(
    smear(rate, shutter, ramp, first).top,
    smear(rate, shutter, ramp, step).top,
    smear(rate, shutter, ramp, last).top,
    smear(rate, shutter, ramp, first).bottom,
  )
  looks_in_order(
    advance(rate, ramp, first).top,
    advance(rate, ramp, step).top,
    advance(rate, ramp, last).top,
    advance(rate, ramp, first).bottom,
    smear(rate, shutter, ramp, first).is_sharp(),
  )
}

spec fn is_ordered(a: Int, b: Int, c: Int) -> Bool { a <= b <= c or c <= b <= a }

proof fn turns_in_order(
  rate: Turn,
  ramp: Ramp,
  first: Int,
  step: Int,
  last: Int,
  open: Int,
  slices: Int,
) {
  require first <= step <= last, ramp.frames > 0, slices > 0

  claim is_ordered(
    turn(rate, ramp, first, open, slices).top,
    turn(rate, ramp, step, open, slices).top,
    turn(rate, ramp, last, open, slices).top,
  )

  // Each frame's turn differs from the last one's by the same amount.
  gain = 2 * rate.top * (ramp.last_speed - ramp.first_speed) * slices * open
  prove turn(rate, ramp, step, open, slices).top
    == turn(rate, ramp, first, open, slices).top + gain * (step - first)
  prove turn(rate, ramp, last, open, slices).top
    == turn(rate, ramp, step, open, slices).top + gain * (last - step)
}

proof fn bands_are_unbroken(a: Int, b: Int, c: Int, gap: Int) {
  require gap > 0, is_ordered(a, b, c), look.band_of(a, gap) == look.band_of(c, gap)

  claim look.blurs(b, gap) == look.blurs(a, gap), look.blurs(c, gap) == look.blurs(a, gap)
}

proof fn looks_in_order(a: Int, b: Int, c: Int, gap: Int, is_sharp: Bool) {
  require gap > 0, a >= 0, c >= 0, is_ordered(a, b, c), a / gap == c / gap
  require look.look_of(a, gap, is_sharp) == look.look_of(c, gap, is_sharp)

  claim look.look_of(b, gap, is_sharp) == look.look_of(a, gap, is_sharp)

  // With the same whole spokes, what's left over is in order too, and each look is one range of it.
  prove is_ordered(a % gap, b % gap, c % gap)
}
