// Why a frame could take a look just if its sweep touches one of that look's boxes.
import ../chart { Cell, both_miss_zone, is_apart, segment }
import ../ideal { Factor, Range }
import ../look { Look, Sharp, Zone }

// An advance of `advance / gap` spokes, with a smear of `smear / gap`.
pub spec data Place { advance: Int, smear: Int, gap: Int } where gap > 0

// A wheel that moves at all also moves while the shutter is open.
pub spec fn Place.is_possible(self) -> Bool {
  @advance > 0 and @smear > 0 or @advance == 0 and @smear == 0
}

pub spec fn Place.times(self, factor: Factor) -> Place {
  Place { advance: @advance * factor.top, smear: @smear * factor.top, gap: @gap * factor.bottom }
}

pub spec fn Place.look(self) -> Look { look.look_of(@advance, @gap, not look.blurs(@smear, @gap)) }

pub spec fn Place.swept(self, range: Range) -> chart.Segment {
  segment(@advance, @smear, @gap, range)
}

spec fn Place.is_in(self, cell: Cell) -> Bool {
  not cell.is_empty()
    and not is_apart(cell.zone, 20 * @advance, @gap * cell.left())
    and not is_apart(cell.zone, @gap * cell.right(), 20 * @advance)
    and (cell.zone is :frozen or @gap * cell.sharp.low < 20 * @smear < @gap * cell.sharp.high)
}

proof fn a_box_has_its_look(place: Place, cell: Cell) {
  require place.is_in(cell)

  claim place.look() == cell.zone.look
}

spec fn Place.cell(self, zone: Zone) -> Cell {
  sharp: Sharp = if @smear < @gap {
    :under_one
  } else if @smear < 2 * @gap {
    :under_two
  } else {
    :under_three
  }

  Cell { zone, whole: @advance / @gap, sharp }
}

proof fn passing_through_touches(place: Place, range: Range, factor: Factor, cell: Cell) {
  require place.is_possible(), range.is_sound(), range.has(factor), place.times(factor).is_in(cell)

  claim place.swept(range).touches(cell)

  swept = place.swept(range)

  // The factor is between those that put the frame on each two opposite sides of the box.
  start = Factor { top: range.least, bottom: range.per }
  end = Factor { top: range.most, bottom: range.per }
  left = Factor { top: place.gap * cell.left(), bottom: 20 * place.advance }
  right = Factor { top: place.gap * cell.right(), bottom: 20 * place.advance }
  low = Factor { top: place.gap * cell.sharp.low, bottom: 20 * place.smear }
  high = Factor { top: place.gap * cell.sharp.high, bottom: 20 * place.smear }
  prove not swept.is_too_slow(cell) by { order_carries(left, factor, end) }
  prove not swept.is_too_fast(cell) by { order_carries(start, factor, right) }
  if cell.zone is not :frozen {
    prove not swept.is_too_sharp(cell.sharp) by { order_carries(low, factor, end) }
    prove not swept.is_too_smeared(cell.sharp) by { order_carries(start, factor, high) }
    prove not swept.passes_above(cell) by {
      order_carries(left, factor, high)
      rescale(
        place.smear * cell.left(),
        place.advance * cell.sharp.high,
        20 * place.gap,
        20 * range.most,
      )
    }

    prove not swept.passes_below(cell) by {
      order_carries(low, factor, right)
      rescale(
        place.advance * cell.sharp.low,
        place.smear * cell.right(),
        20 * place.gap,
        20 * range.most,
      )
    }
  }
}

proof fn order_carries(a: Factor, b: Factor, c: Factor) {
  require a.top * b.bottom <= b.top * a.bottom, b.top * c.bottom <= c.top * b.bottom

  claim a.top * c.bottom <= c.top * a.bottom
  claim if a.top * b.bottom < b.top * a.bottom or b.top * c.bottom < c.top * b.bottom {
    a.top * c.bottom < c.top * a.bottom
  }
}

proof fn rescale(a: Int, b: Int, scale: Int, other: Int) {
  require scale > 0, other > 0, scale * a < scale * b

  claim other * a < other * b
}

// The factors at which a sweep starts and ends, and meets each side of a box. They're all over the
// same denominator.
spec data Meetings { start: Int, end: Int, left: Int, right: Int, low: Int, high: Int }

spec fn Place.meetings(self, range: Range, cell: Cell) -> Meetings {
  Meetings {
    start: 20 * @advance * @smear * range.least,
    end: 20 * @advance * @smear * range.most,
    left: @gap * range.per * @smear * cell.left(),
    right: @gap * range.per * @smear * cell.right(),
    low: @gap * range.per * @advance * cell.sharp.low,
    high: @gap * range.per * @advance * cell.sharp.high,
  }
}

// Twice the middle of the part of a sweep that's in the box.
spec fn Meetings.middle(self, zone: Zone) -> Int {
  if zone is :frozen { return 2 * @left }
  max(@start, max(@left, @low)) + min(@end, min(@right, @high))
}

spec fn Meetings.surround(self, twice: Int, zone: Zone) -> Bool {
  2 * @start <= twice <= 2 * @end
    and not is_apart(zone, twice, 2 * @left)
    and not is_apart(zone, 2 * @right, twice)
    and (zone is :frozen or 2 * @low < twice < 2 * @high)
}

proof fn stays_close(zone: Zone, end: Int, start: Int, scale: Int) {
  require scale > 0, not is_apart(zone, end, start)

  claim not is_apart(zone, end * scale, start * scale)
}

proof fn touching_has_a_middle(place: Place, range: Range, cell: Cell) {
  require place.advance > 0, place.smear > 0, range.is_sound(), place.swept(range).touches(cell)

  spec meets = place.meetings(range, cell)
  claim meets.surround(meets.middle(cell.zone), cell.zone)

  prove meets.start <= meets.end

  // Without the lemma calls here, the proof takes a long search.
  swept = place.swept(range)
  stays_close(cell.zone, swept.advance, swept.twentieth * cell.left(), place.smear)
  stays_close(cell.zone, swept.twentieth * cell.right(), swept.slow_advance, place.smear)
  prove not is_apart(cell.zone, meets.end, meets.left)
  prove not is_apart(cell.zone, meets.right, meets.start)
  if cell.zone is not :frozen {
    prove meets.left < meets.right, meets.low < meets.high
    rescale(swept.twentieth * cell.sharp.low, swept.smear, 1, place.advance)
    rescale(swept.slow_smear, swept.twentieth * cell.sharp.high, 1, place.advance)
    prove meets.low < meets.end, meets.start < meets.high
    rescale(
      place.smear * cell.left(),
      place.advance * cell.sharp.high,
      20 * range.most,
      place.gap * range.per,
    )
    rescale(
      place.advance * cell.sharp.low,
      place.smear * cell.right(),
      20 * range.most,
      place.gap * range.per,
    )
  }
}

spec fn Place.factor_for(self, range: Range, twice: Int) -> Factor {
  require @advance > 0, @smear > 0, range.per > 0

  Factor { top: twice, bottom: 40 * @advance * @smear * range.per }
}

proof fn the_middle_is_inside(place: Place, range: Range, cell: Cell, twice: Int) {
  require place.advance > 0, place.smear > 0, range.is_sound(), not cell.is_empty()
  require place.meetings(range, cell).surround(twice, cell.zone)

  claim range.has(place.factor_for(range, twice))
  claim place.times(place.factor_for(range, twice)).is_in(cell)
}

pub spec fn Place.could_look(self, range: Range, seen: Look) -> Bool {
  opaque

  any factor: Factor { range.has(factor) and @times(factor).look() == seen }
}

pub proof fn touching_can_happen(place: Place, range: Range, cell: Cell) {
  require place.is_possible(), range.is_sound(), place.swept(range).touches(cell)

  claim place.could_look(range, cell.zone.look)

  twice = place.meetings(range, cell).middle(cell.zone)
  touching_has_a_middle(place, range, cell)
  the_middle_is_inside(place, range, cell, twice)
  a_box_has_its_look(place.times(place.factor_for(range, twice)), cell)
}

pub proof fn missing_cannot_happen(place: Place, range: Range, zone: Zone, factor: Factor) {
  require place.is_possible(), range.is_sound(), range.has(factor)
  require place.times(factor).look() == zone.look

  claim not both_miss_zone(place.swept(range), place.swept(range), zone)

  passing_through_touches(place, range, factor, place.times(factor).cell(zone))
}
