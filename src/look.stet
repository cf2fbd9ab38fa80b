// How a wheel looks from one frame to the next. Spokes are all alike, so the eye joins each one to
// whichever is nearest in the next frame, and sees only what's left over after the whole spokes.
import ./wide { Wide }

pub table Look | is_misleading: Bool {
  stopped      | false  // It really is standing still.
  forward      | false
  blurred      | false  // Each spoke smears across the whole gap, so no direction shows.
  frozen       | true
  crawling     | true  // It spins fast, but seems all but frozen.
  flickering   | true  // The spokes land about halfway, and could be going either way.
  backward     | true
}

// An exact amount of turning, `parts / per_spoke`. One is the gap between two spokes. It needn't be
// in lowest terms.
pub data Spokes { parts: Wide, per_spoke: Wide } where not per_spoke.is_zero()

// A wheel has to stay 1/20 of a spoke clear of looking frozen, and of looking ambiguous.
const margin = 20

// The table in README.md, for an advance of `parts / gap` spokes.
pub spec fn look_of(parts: Int, gap: Int, is_sharp: Bool) -> Look {
  require gap > 0

  past = parts % gap
  if parts == 0 { return :stopped }
  if past == 0 { return :frozen }
  if not is_sharp { return :blurred }
  if 2 * (gap - past) < gap { return :backward }
  if 9 * gap <= 20 * past <= 10 * gap { return :flickering }
  if parts > gap and 20 * past < gap { return :crawling }
  :forward
}

// `advance` is the turn from one frame to the next, and `smear` the turn while the shutter is open.
pub fn judge(advance: Spokes, smear: Spokes) -> Look {
  spec parts = advance.parts.value()
  spec gap = advance.per_spoke.value()
  spec rest = parts % gap
  spec is_sharp = smear.parts.value() < smear.per_spoke.value()

  claim (result is :stopped) == (parts == 0)
  claim (result is :frozen) == (parts > 0 and rest == 0)
  claim (result is :blurred) == (rest != 0 and not is_sharp)

  // A smear of whole spokes is even all the way round, so a pattern comes only from what's over or
  // short of that. In a wheel that's called blurred, it's a small part of the smear.
  claim if result is :blurred { 7 * smear.uneven_parts() <= smear.parts.value() }

  // Backward means that the next spoke's old place is nearer than the last one's.
  claim (result is :backward) == (is_sharp and gap - rest < rest)

  // No wheel that passes for forward is near to reversing, or is spinning but near to frozen.
  claim if result is :forward {
    0 < 20 * rest < 9 * gap and (parts < gap or 20 * rest >= gap)
  }

  claim result == look_of(parts, gap, is_sharp)

  // A wheel that seems to stand still or to reverse is never let through.
  claim if parts > 0 and (rest == 0 or is_sharp and 2 * rest >= gap) { result.is_misleading }

  // Apart from those, it complains of just the sharp wheels that are within 1/20 of doing so.
  claim result.is_misleading
    == (parts > 0
      and (is_sharp or rest == 0)
      and (20 * rest >= 9 * gap or parts >= gap and 20 * rest < gap))

  (whole, left_over) = advance.parts.divide(advance.per_spoke)
  if advance.parts.is_zero() { return :stopped }

  // This comes before blur, since every frame is then the same picture, blurred or not.
  if left_over.is_zero() { return :frozen }
  if not smear.parts.is_below(smear.per_spoke) { return :blurred }
  if advance.per_spoke.is_below(left_over.plus(left_over)) { return :backward }

  margins = left_over.times(Wide(margin))
  if not margins.is_below(advance.per_spoke.times(Wide(margin / 2 - 1))) { return :flickering }
  if not whole.is_zero() and margins.is_below(advance.per_spoke) { return :crawling }
  :forward
}

// How far it is from the nearest whole number of spokes.
spec fn Spokes.uneven_parts(self) -> Int {
  past = @parts.value() % @per_spoke.value()
  min(past, @per_spoke.value() - past)
}

pub fn Spokes.whole(self) -> Wide { @parts.divide(@per_spoke).0 }

pub fn Spokes.left_over(self) -> Spokes { Spokes { ..self, parts: @parts.divide(@per_spoke).1 } }

// Returns how far the spokes seem to move, whichever way that is.
pub fn Spokes.seeming(self) -> Spokes {
  past = @left_over().parts
  short = @per_spoke.minus(past)
  Spokes { ..self, parts: if past.is_below(short) { past } else { short } }
}

pub fn Spokes.in_lowest_terms(self) -> Spokes {
  var common = @per_spoke, rest = @parts
  while not rest.is_zero() { (common, rest) = (rest, common.divide(rest).1) }
  Spokes { parts: @parts.divide(common).0, per_spoke: @per_spoke.divide(common).0 }
}

pub fn Spokes.to_float(self) -> F64 { @parts.to_float() / @per_spoke.to_float() }
