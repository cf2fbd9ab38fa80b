// How a wheel looks from one frame to the next. Spokes are all alike, so the eye joins each one to
// whichever is nearest in the next frame, and sees only what's left over after the whole spokes.
import ./wide { Wide }

pub table Look | is_misleading: Bool {
  stopped      | false  // It really is standing still.
  forward      | false
  blurred      | false  // The spokes smear into an almost even disk, so no direction shows.
  frozen       | true
  crawling     | true  // It spins fast, but seems all but frozen.
  flickering   | true  // The spokes land about halfway, and could be going either way.
  backward     | true
}

// An exact amount of turning, `parts / per_spoke`. One is the gap between two spokes. It needn't be
// in lowest terms.
pub data Spokes { parts: Wide, per_spoke: Wide } where not per_spoke.is_zero()

// How far a wheel turns while the shutter is open, from least to most. The spokes vanish at each
// whole number of gaps and come back in between, more faintly each time.
pub table Band | is_blurred: Bool {
  under_one    | false
  near_one     | true  // from 0.9 to 1.1 spokes
  under_two    | false
  near_two     | true  // from 1.8 to 2.2
  under_three  | false
  long         | true  // 2.7 or more
}

// A wheel has to stay 1/20 of a spoke clear of looking frozen, and of looking ambiguous.
const margin = 20

// The table in README.md, for an advance of `parts / gap` spokes.
pub spec fn look_of(parts: Int, gap: Int, is_sharp: Bool) -> Look {
  require gap > 0

  past = parts % gap
  if parts == 0 { return :stopped }
  if past == 0 { return :frozen }
  if not is_sharp { return :blurred }
  if 2 * (gap - past) < gap { return :backward }
  if 9 * gap <= 20 * past <= 10 * gap { return :flickering }
  if parts > gap and 20 * past < gap { return :crawling }
  :forward
}

// The ranges in README.md, for a smear of `parts / gap` spokes.
pub spec fn blurs(parts: Int, gap: Int) -> Bool {
  9 * gap <= 10 * parts <= 11 * gap or 18 * gap <= 10 * parts <= 22 * gap or 27 * gap <= 10 * parts
}

// Each band is one unbroken range of smears.
pub spec fn band_of(parts: Int, gap: Int) -> Band {
  if blurs(parts, gap) {
    if 2 * parts < 3 * gap { :near_one } else if 2 * parts < 5 * gap { :near_two } else { :long }
  } else {
    if parts < gap { :under_one } else if parts < 2 * gap { :under_two } else { :under_three }
  }
}

pub fn band(smear: Spokes) -> Band {
  claim result == band_of(smear.parts.value(), smear.per_spoke.value())

  tenths = smear.parts.times(Wide(10))
  if tenths.is_below(smear.per_spoke.times(Wide(9))) { return :under_one }
  if not smear.per_spoke.times(Wide(11)).is_below(tenths) { return :near_one }
  if tenths.is_below(smear.per_spoke.times(Wide(18))) { return :under_two }
  if not smear.per_spoke.times(Wide(22)).is_below(tenths) { return :near_two }
  if tenths.is_below(smear.per_spoke.times(Wide(27))) { return :under_three }
  :long
}

// `advance` is the turn from one frame to the next, and `smear` the turn while the shutter is open.
pub fn judge(advance: Spokes, smear: Spokes) -> Look {
  spec parts = advance.parts.value()
  spec gap = advance.per_spoke.value()
  spec rest = parts % gap
  spec is_sharp = not blurs(smear.parts.value(), smear.per_spoke.value())

  claim (result is :stopped) == (parts == 0)
  claim (result is :frozen) == (parts > 0 and rest == 0)
  claim (result is :blurred) == (rest != 0 and not is_sharp)

  // A smear of whole spokes is even all the way round, so a pattern comes only from what's over or
  // short of that. In a wheel that's called blurred, it's a small part of the smear.
  claim if result is :blurred { 7 * smear.uneven_parts() <= smear.parts.value() }

  // Backward means that the next spoke's old place is nearer than the last one's.
  claim (result is :backward) == (is_sharp and gap - rest < rest)

  // No wheel that passes for forward is near to reversing, or is spinning but near to frozen.
  claim if result is :forward {
    0 < 20 * rest < 9 * gap and (parts < gap or 20 * rest >= gap)
  }

  claim result == look_of(parts, gap, is_sharp)

  // A wheel that seems to stand still or to reverse is never let through.
  claim if parts > 0 and (rest == 0 or is_sharp and 2 * rest >= gap) { result.is_misleading }

  // Apart from those, it complains of just the sharp wheels that are within 1/20 of doing so.
  claim result.is_misleading
    == (parts > 0
      and (is_sharp or rest == 0)
      and (20 * rest >= 9 * gap or parts >= gap and 20 * rest < gap))

  (whole, left_over) = advance.parts.divide(advance.per_spoke)
  if advance.parts.is_zero() { return :stopped }

  // This comes before blur, since every frame is then the same picture, blurred or not.
  if left_over.is_zero() { return :frozen }
  if band(smear).is_blurred { return :blurred }
  if advance.per_spoke.is_below(left_over.plus(left_over)) { return :backward }

  margins = left_over.times(Wide(margin))
  if not margins.is_below(advance.per_spoke.times(Wide(margin / 2 - 1))) { return :flickering }
  if not whole.is_zero() and margins.is_below(advance.per_spoke) { return :crawling }
  :forward
}

// How far it is from the nearest whole number of spokes.
spec fn Spokes.uneven_parts(self) -> Int {
  past = @parts.value() % @per_spoke.value()
  min(past, @per_spoke.value() - past)
}

pub fn Spokes.whole(self) -> Wide { @parts.divide(@per_spoke).0 }

pub fn Spokes.left_over(self) -> Spokes { Spokes { ..self, parts: @parts.divide(@per_spoke).1 } }

// Returns how far the spokes seem to move, whichever way that is.
pub fn Spokes.seeming(self) -> Spokes {
  past = @left_over().parts
  short = @per_spoke.minus(past)
  Spokes { ..self, parts: if past.is_below(short) { past } else { short } }
}

pub fn Spokes.in_lowest_terms(self) -> Spokes {
  var common = @per_spoke, rest = @parts
  while not rest.is_zero() { (common, rest) = (rest, common.divide(rest).1) }
  Spokes { parts: @parts.divide(common).0, per_spoke: @per_spoke.divide(common).0 }
}

pub fn Spokes.to_float(self) -> F64 { @parts.to_float() / @per_spoke.to_float() }
