// How a wheel looks from one frame to the next. Spokes are all alike, so the eye joins each one to
// whichever is nearest in the next frame, and sees only what's left over after the whole spokes.
import ./fraction { Natural }
import ./wide { Wide }

pub table Look | is_misleading: Bool {
  stopped      | false  // It really is standing still.
  forward      | false
  blurred      | false  // The spokes smear into an almost even disk, so no direction shows.
  frozen       | true
  crawling     | true  // It spins fast, but seems all but frozen.
  flickering   | true  // The spokes land about halfway, and could be going either way.
  backward     | true
}

// An exact amount of turning, `parts / per_spoke`. One is the gap between two spokes. It needn't be
// in lowest terms.
pub data Spokes { parts: Wide, per_spoke: Wide } where not per_spoke.is_zero()

// How far a wheel turns while the shutter is open, from least to most. The spokes vanish at each
// whole number of gaps and come back in between, more faintly each time. The sharp bands are the
// rows of `Sharp`, and the blurred ones lie between and beyond them.
pub table Band | is_blurred: Bool {
  under_one    | false
  near_one     | true
  under_two    | false
  near_two     | true
  under_three  | false
  long         | true
}

// The next two tables are the only place where the running code has the edges of the looks. `band`
// and `judge` read them for one speed, and sweep.stet for a range of speeds. The spec functions
// below keep their own numbers, and the proofs check these against those.

// The advances that have each misleading look, in twentieths of a spoke past a whole number.
// A wheel has to stay one twentieth clear of looking frozen, and of looking ambiguous. The rows are
// in the order that the report names them.
pub table Zone | look: Look  | low: Natural | high: Natural | has_ends: Bool {
  frozen       | :frozen     | 0            | 0             | true
  backward     | :backward   | 10           | 20            | false
  flickering   | :flickering | 9            | 10            | true
  crawling     | :crawling   | 0            | 1             | false
}

// The smears that don't blur, in twentieths of a spoke. None of them includes its ends.
pub table Sharp | low: Natural | high: Natural {
  under_one     | 0            | 18
  under_two     | 22           | 36
  under_three   | 44           | 54
}

// The table in README.md, for an advance of `parts / gap` spokes.
pub spec fn look_of(parts: Int, gap: Int, is_sharp: Bool) -> Look {
  require gap > 0

  past = parts % gap
  if parts == 0 { return :stopped }
  if past == 0 { return :frozen }
  if not is_sharp { return :blurred }
  if 2 * (gap - past) < gap { return :backward }
  if 9 * gap <= 20 * past <= 10 * gap { return :flickering }
  if parts > gap and 20 * past < gap { return :crawling }
  :forward
}

// The ranges in README.md, for a smear of `parts / gap` spokes.
pub spec fn blurs(parts: Int, gap: Int) -> Bool {
  9 * gap <= 10 * parts <= 11 * gap or 18 * gap <= 10 * parts <= 22 * gap or 27 * gap <= 10 * parts
}

// Each band is one unbroken range of smears.
pub spec fn band_of(parts: Int, gap: Int) -> Band {
  if blurs(parts, gap) {
    if 2 * parts < 3 * gap { :near_one } else if 2 * parts < 5 * gap { :near_two } else { :long }
  } else {
    if parts < gap { :under_one } else if parts < 2 * gap { :under_two } else { :under_three }
  }
}

pub fn band(smear: Spokes) -> Band {
  claim result == band_of(smear.parts.value(), smear.per_spoke.value())

  twentieths = smear.parts.times_small(20)
  if is_below(twentieths, smear.per_spoke, Sharp.under_one.high) { return :under_one }
  if not is_above(twentieths, smear.per_spoke, Sharp.under_two.low) { return :near_one }
  if is_below(twentieths, smear.per_spoke, Sharp.under_two.high) { return :under_two }
  if not is_above(twentieths, smear.per_spoke, Sharp.under_three.low) { return :near_two }
  if is_below(twentieths, smear.per_spoke, Sharp.under_three.high) { return :under_three }
  :long
}

// `advance` is the turn from one frame to the next, and `smear` the turn while the shutter is open.
pub fn judge(advance: Spokes, smear: Spokes) -> Look {
  spec parts = advance.parts.value()
  spec gap = advance.per_spoke.value()
  spec rest = parts % gap
  spec is_sharp = not blurs(smear.parts.value(), smear.per_spoke.value())

  claim (result is :stopped) == (parts == 0)
  claim (result is :frozen) == (parts > 0 and rest == 0)
  claim (result is :blurred) == (rest != 0 and not is_sharp)

  // A smear of whole spokes is even all the way round, so a pattern comes only from what's over or
  // short of that. In a wheel that's called blurred, it's a small part of the smear.
  claim if result is :blurred { 7 * smear.uneven_parts() <= smear.parts.value() }

  // Backward means that the next spoke's old place is nearer than the last one's.
  claim (result is :backward) == (is_sharp and gap - rest < rest)

  // No wheel that passes for forward is near to reversing, or is spinning but near to frozen.
  claim if result is :forward {
    0 < 20 * rest < 9 * gap and (parts < gap or 20 * rest >= gap)
  }

  claim result == look_of(parts, gap, is_sharp)

  // A wheel that seems to stand still or to reverse is never let through.
  claim if parts > 0 and (rest == 0 or is_sharp and 2 * rest >= gap) { result.is_misleading }

  // Apart from those, it complains of just the sharp wheels that are within 1/20 of doing so.
  claim result.is_misleading
    == (parts > 0
      and (is_sharp or rest == 0)
      and (20 * rest >= 9 * gap or parts >= gap and 20 * rest < gap))

  (whole, left_over) = advance.parts.divide(advance.per_spoke)
  if advance.parts.is_zero() { return :stopped }

  // This comes before blur, since every frame is then the same picture, blurred or not.
  if left_over.is_zero() { return :frozen }
  if band(smear).is_blurred { return :blurred }

  past = left_over.times_small(20)
  if is_above(past, advance.per_spoke, Zone.backward.low) { return :backward }
  if not is_below(past, advance.per_spoke, Zone.flickering.low) { return :flickering }
  if not whole.is_zero() and is_below(past, advance.per_spoke, Zone.crawling.high) {
    return :crawling
  }

  :forward
}

// These compare `parts / per` twentieths of a spoke with an edge from one of the tables.
inline fn is_below(parts: Wide, per: Wide, edge: Natural) -> Bool {
  parts.is_below(per.times_small(u8(edge)))
}

inline fn is_above(parts: Wide, per: Wide, edge: Natural) -> Bool {
  per.times_small(u8(edge)).is_below(parts)
}

// How far it is from the nearest whole number of spokes.
spec fn Spokes.uneven_parts(self) -> Int {
  past = @parts.value() % @per_spoke.value()
  min(past, @per_spoke.value() - past)
}

pub fn Spokes.whole(self) -> Wide { @parts.divide(@per_spoke).0 }

pub fn Spokes.left_over(self) -> Spokes { Spokes { ..self, parts: @parts.divide(@per_spoke).1 } }

// Returns how far the spokes seem to move, whichever way that is.
pub fn Spokes.seeming(self) -> Spokes {
  past = @left_over().parts
  short = @per_spoke.minus(past)
  Spokes { ..self, parts: if past.is_below(short) { past } else { short } }
}

pub fn Spokes.in_lowest_terms(self) -> Spokes {
  var common = @per_spoke, rest = @parts
  while not rest.is_zero() { (common, rest) = (rest, common.divide(rest).1) }
  Spokes { parts: @parts.divide(common).0, per_spoke: @per_spoke.divide(common).0 }
}

pub fn Spokes.to_float(self) -> F64 { @parts.to_float() / @per_spoke.to_float() }
