// The chart that sweep.stet works on, in numbers of any length. Only claims use this.
import ./ideal { Range }
import ./look { Sharp, Zone }

pub spec data Cell { zone: Zone, whole: Int, sharp: Sharp }

pub spec fn Cell.left(self) -> Int { 20 * @whole + @zone.low }
pub spec fn Cell.right(self) -> Int { 20 * @whole + @zone.high }
pub spec fn Cell.is_empty(self) -> Bool { @whole < 0 or @whole == 0 and @zone.low == 0 }

// What a sweep covers, from its slow end to its fast one.
pub spec data Segment {
  slow_advance: Int,
  slow_smear: Int,
  advance: Int,
  smear: Int,
  twentieth: Int,
}

// For a frame that advances `advance / gap` spokes as planned, and smears `smear / gap`.
pub spec fn segment(advance: Int, smear: Int, gap: Int, range: Range) -> Segment {
  Segment {
    slow_advance: 20 * advance * range.least,
    slow_smear: 20 * smear * range.least,
    advance: 20 * advance * range.most,
    smear: 20 * smear * range.most,
    twentieth: gap * range.per,
  }
}

// It's a piece of a line from the origin.
pub spec fn Segment.is_outward(self) -> Bool {
  @twentieth > 0
    and 0 <= @slow_advance <= @advance
    and 0 <= @slow_smear <= @smear
    and @slow_advance * @smear == @slow_smear * @advance
}

pub spec fn is_apart(zone: Zone, end: Int, start: Int) -> Bool {
  if zone.has_ends { end < start } else { end <= start }
}

pub spec fn Segment.is_too_sharp(self, sharp: Sharp) -> Bool { @smear <= @twentieth * sharp.low }

pub spec fn Segment.is_too_smeared(self, sharp: Sharp) -> Bool {
  @twentieth * sharp.high <= @slow_smear
}

pub spec fn Segment.is_too_slow(self, cell: Cell) -> Bool {
  is_apart(cell.zone, @advance, @twentieth * cell.left())
}

pub spec fn Segment.is_too_fast(self, cell: Cell) -> Bool {
  is_apart(cell.zone, @twentieth * cell.right(), @slow_advance)
}

pub spec fn Segment.passes_above(self, cell: Cell) -> Bool {
  cell.zone is not :frozen and @advance * cell.sharp.high <= @smear * cell.left()
}

pub spec fn Segment.passes_below(self, cell: Cell) -> Bool {
  cell.zone is not :frozen and @smear * cell.right() <= @advance * cell.sharp.low
}

pub spec fn both_are_off_row(a: Segment, b: Segment, sharp: Sharp) -> Bool {
  a.is_too_sharp(sharp) and b.is_too_sharp(sharp)
    or a.is_too_smeared(sharp) and b.is_too_smeared(sharp)
}

pub spec fn both_fall_short(a: Segment, b: Segment, cell: Cell) -> Bool {
  a.is_too_slow(cell) and b.is_too_slow(cell) or a.passes_above(cell) and b.passes_above(cell)
}

pub spec fn both_overshoot(a: Segment, b: Segment, cell: Cell) -> Bool {
  cell.is_empty()
    or a.is_too_fast(cell) and b.is_too_fast(cell)
    or a.passes_below(cell) and b.passes_below(cell)
}

// They miss it in the same way.
pub spec fn both_miss(a: Segment, b: Segment, cell: Cell) -> Bool {
  cell.zone is not :frozen and both_are_off_row(a, b, cell.sharp)
    or both_fall_short(a, b, cell)
    or both_overshoot(a, b, cell)
}

pub spec fn Segment.touches(self, cell: Cell) -> Bool { not both_miss(self, self, cell) }

// The frozen cells are the same in every row.
pub spec fn both_miss_row(a: Segment, b: Segment, zone: Zone, sharp: Sharp) -> Bool {
  opaque

  every cell: Cell {
    if cell.zone == zone and (zone is :frozen or cell.sharp == sharp) { both_miss(a, b, cell) }
  }
}

pub spec fn both_miss_zone(a: Segment, b: Segment, zone: Zone) -> Bool {
  if zone is :frozen { return both_miss_row(a, b, zone, :under_one) }

  both_miss_row(a, b, zone, :under_one)
    and both_miss_row(a, b, zone, :under_two)
    and both_miss_row(a, b, zone, :under_three)
}

pub proof fn between_two_misses_all(a: Segment, b: Segment, ahead: Cell) {
  require a.is_outward(), b.is_outward()

  claim if both_fall_short(a, b, ahead)
      and both_overshoot(a, b, Cell { ..ahead, whole: ahead.whole - 1 }) {
    both_miss_row(a, b, ahead.zone, ahead.sharp)
  }
}

// `cell` has the whole spokes at which the segment enters its row.
pub proof fn overshoots_just_to_entry(a: Segment, cell: Cell) {
  require a.is_outward(), cell.zone is :frozen or not a.is_too_sharp(cell.sharp)
  require cell.whole
    == if cell.zone is :frozen or a.twentieth * cell.sharp.low < a.slow_smear {
      a.slow_advance / (a.twentieth * 20)
    } else {
      a.advance * cell.sharp.low / (a.smear * 20)
    }

  claim both_overshoot(a, a, Cell { ..cell, whole: cell.whole - 1 })
  claim not both_overshoot(a, a, Cell { ..cell, whole: cell.whole + 1 })
}
