// How a wheel looks from one frame to the next. Spokes are all alike, so the eye joins each one to
// whichever is nearest in the next frame, and sees only what's left over after the whole spokes.

pub table Look | is_misleading: Bool {
  stopped      | false  // It really is standing still.
  forward      | false
  blurred      | false  // Each spoke smears across the whole gap, so no direction shows.
  frozen       | true
  crawling     | true  // It spins fast, but seems all but frozen.
  flickering   | true  // The spokes land about halfway, and could be going either way.
  backward     | true
}

// This stops a little short of an i128's limit, to leave room for the comparisons in `judge`.
pub type Wide = i128 where 0 <= it <= 1 << 120

// An exact amount of turning, `parts / per_spoke`. One is the gap between two spokes. It needn't be
// in lowest terms.
pub data Spokes { parts: Wide, per_spoke: Wide } where per_spoke > 0

// A wheel has to stay 1/20 of a spoke clear of looking frozen, and of looking ambiguous.
const margin = 20

// The table in README.md, for an advance of `parts / gap` spokes.
pub spec fn look_of(parts: Int, gap: Int, is_sharp: Bool) -> Look {
  require gap > 0

  past = parts % gap
  if parts == 0 { return :stopped }
  if past == 0 { return :frozen }
  if not is_sharp { return :blurred }
  if 2 * (gap - past) < gap { return :backward }
  if 9 * gap <= 20 * past <= 10 * gap { return :flickering }
  if parts > gap and 20 * past < gap { return :crawling }
  :forward
}

// `advance` is the turn from one frame to the next, and `smear` the turn while the shutter is open.
pub fn judge(advance: Spokes, smear: Spokes) -> Look {
  spec rest = advance.parts % advance.per_spoke
  spec is_sharp = smear.parts < smear.per_spoke

  claim (result is :stopped) == (advance.parts == 0)
  claim (result is :frozen) == (advance.parts > 0 and rest == 0)
  claim (result is :blurred) == (rest != 0 and not is_sharp)

  // Backward means that the next spoke's old place is nearer than the last one's.
  claim (result is :backward) == (is_sharp and advance.per_spoke - rest < rest)

  // No wheel that passes for forward is near to reversing, or is spinning but near to frozen.
  claim if result is :forward {
    0 < 20 * rest < 9 * advance.per_spoke
      and (advance.parts < advance.per_spoke or 20 * rest >= advance.per_spoke)
  }

  claim result == look_of(advance.parts, advance.per_spoke, is_sharp)

  // A wheel that seems to stand still or to reverse is never let through.
  claim if advance.parts > 0 and (rest == 0 or is_sharp and 2 * rest >= advance.per_spoke) {
    result.is_misleading
  }

  // Apart from those, it complains of just the sharp wheels that are within 1/20 of doing so.
  claim result.is_misleading
    == (advance.parts > 0
      and (is_sharp or rest == 0)
      and (20 * rest >= 9 * advance.per_spoke
        or advance.parts >= advance.per_spoke and 20 * rest < advance.per_spoke))

  left_over = advance.parts % advance.per_spoke
  if advance.parts == 0 { return :stopped }

  // This comes before blur, since every frame is then the same picture, blurred or not.
  if left_over == 0 { return :frozen }
  if smear.parts >= smear.per_spoke { return :blurred }
  if 2 * left_over > advance.per_spoke { return :backward }
  if margin * left_over >= (margin / 2 - 1) * advance.per_spoke { return :flickering }
  if advance.whole() > 0 and margin * left_over < advance.per_spoke { return :crawling }
  :forward
}

pub fn Spokes.whole(self) -> Wide { @parts / @per_spoke }

pub fn Spokes.left_over(self) -> Spokes { Spokes { ..self, parts: @parts % @per_spoke } }

// Returns how far the spokes seem to move, whichever way that is.
pub fn Spokes.seeming(self) -> Spokes {
  rest = @parts % @per_spoke
  Spokes { ..self, parts: min(rest, @per_spoke - rest) }
}

pub fn Spokes.in_lowest_terms(self) -> Spokes {
  var common = @per_spoke, rest = @parts
  while rest != 0 { rest = replace(edit common, rest) % rest }
  Spokes { parts: @parts / common, per_spoke: @per_spoke / common }
}

pub fn Spokes.to_float(self) -> F64 { F64(@parts) / F64(@per_spoke) }
