// The misleading looks that a frame could take, if its speed were multiplied by some factor in a
// range. Think of a chart with the advance along one side and the smear up the other. The
// misleading looks are boxes on it, whose sides are in look.stet's Zone and Sharp. The range
// sweeps out a piece of a line from the origin.
import ./chart { Cell, Segment, both_miss_row, both_miss_zone }
import ./fraction { Natural }
import ./ideal { Range }
import ./look { Sharp, Zone }
import ./shot { Percent }
import ./wide { Wide }

// Every factor from `least / per` to `most / per`, ends included.
pub data Factors { least: Wide, most: Wide, per: Wide }
  where not per.is_zero(), not most.is_zero(), not most.is_below(least)

pub spec fn Factors.range(self) -> Range {
  Range { least: @least.value(), most: @most.value(), per: @per.value() }
}

pub fn factors_within(drift: Percent) -> Factors {
  claim result.range() == ideal.within(drift)

  per = 100 * i128(drift.bottom)
  Factors { least: Wide(per - drift.top), most: Wide(per + drift.top), per: Wide(per) }
}

// One box on the chart. A frozen one goes all the way up, whatever its `sharp` is.
pub data Hazard { zone: Zone, whole: Wide, sharp: Sharp }

pub spec fn Hazard.cell(self) -> Cell { Cell { zone: @zone, whole: @whole.value(), sharp: @sharp } }

// A place on the chart, in a sweep's own units.
data Point { advance: Wide, smear: Wide }

pub type Sweep {
  slowest: Point,
  fastest: Point,
  twentieth: Wide,
  whole: Wide,  // the whole spokes in the slowest advance
}
  claim @segment().is_outward()
  claim @whole.value() == @slowest.advance.value() / (@twentieth.value() * 20)

pub spec fn Sweep.segment(self) -> Segment {
  Segment {
    slow_advance: @slowest.advance.value(),
    slow_smear: @slowest.smear.value(),
    advance: @fastest.advance.value(),
    smear: @fastest.smear.value(),
    twentieth: @twentieth.value(),
  }
}

// As planned, the frame advances `advance / per_spoke` spokes, and smears `smear / per_spoke`.
pub fn Sweep.new(advance: Wide, smear: Wide, per_spoke: Wide, factors: Factors) -> Sweep {
  require not per_spoke.is_zero()

  claim result.segment()
    == chart.segment(advance.value(), smear.value(), per_spoke.value(), factors.range())

  (least, most) = (factors.least.times(Wide(20)), factors.most.times(Wide(20)))
  slowest = Point { advance: advance.times(least), smear: smear.times(least) }
  fastest = Point { advance: advance.times(most), smear: smear.times(most) }
  twentieth = per_spoke.times(factors.per)
  whole = slowest.advance.divide(twentieth.times(Wide(20))).0
  Sweep { slowest, fastest, twentieth, whole }
}

// Returns a box in these zones that the sweep touches, or none if there's no such box.
pub inline fn Sweep.hazard(self, zones: [Zone]) -> Hazard? {
  claim if result is some(found) {
    zones.has(found.zone) and @segment().touches(found.cell())
  } else {
    every zone in zones { both_miss_zone(@segment(), @segment(), zone) }
  }

  if zones.has(:frozen) and @hazard_in(:frozen, :under_one) is some(hazard) { return hazard }

  for row, sharp in Sharp.all {
    invariant every done in Sharp.all[..row] { @both_miss_rows(self, zones, done) }

    if @is_too_sharp(sharp) or @is_too_smeared(sharp) { continue }

    for at, zone in zones {
      invariant @both_miss_rows(self, zones[..at], sharp)

      if zone is not :frozen and @hazard_in(zone, sharp) is some(hazard) { return hazard }
    }
  }

  none
}

spec fn Sweep.both_miss_rows(self, other: Sweep, zones: [Zone], sharp: Sharp) -> Bool {
  every zone in zones {
    zone is :frozen or both_miss_row(@segment(), other.segment(), zone, sharp)
  }
}

pub fn Sweep.could_look(self, zone: Zone) -> Bool {
  claim result == not both_miss_zone(@segment(), @segment(), zone)

  @hazard([zone]) is not none
}

// A zone has a row of boxes for each range of smears, with one box for each whole number of spokes.
// If the sweep touches any box in a row, it touches the first one that it doesn't overshoot.
inline fn Sweep.hazard_in(self, zone: Zone, sharp: Sharp) -> Hazard? {
  proved require zone is :frozen or not chart.both_are_off_row(@segment(), @segment(), sharp)

  claim if result is some(found) {
    found.zone == zone and @segment().touches(found.cell())
  } else {
    both_miss_row(@segment(), @segment(), zone, sharp)
  }

  ahead = @first_ahead(zone, sharp)
  proof chart.between_two_misses_all(@segment(), @segment(), ahead.cell())
  if @is_too_slow(ahead) or @passes_above(ahead) { none } else { ahead }
}

pub fn Sweep.touches(self, hazard: Hazard) -> Bool {
  claim result == @segment().touches(hazard.cell())

  (hazard.zone is :frozen or not (@is_too_sharp(hazard.sharp) or @is_too_smeared(hazard.sharp)))
    and not (@is_too_slow(hazard) or @passes_above(hazard) or @overshoots(hazard))
}

// Takes two sweeps of one leg. If they miss each box in these zones in the same way, then so does
// the sweep of every frame between them.
pub fn Sweep.avoids_until(self, other: Sweep, zones: [Zone]) -> Bool {
  claim if result {
    every zone in zones { both_miss_zone(@segment(), other.segment(), zone) }
  }

  if zones.has(:frozen) and not @slips_through(other, :frozen, :under_one) { return false }

  for row, sharp in Sharp.all {
    invariant every done in Sharp.all[..row] { @both_miss_rows(other, zones, done) }

    if @is_too_sharp(sharp) {
      if not other.is_too_sharp(sharp) { return false }
    } else if @is_too_smeared(sharp) {
      if not other.is_too_smeared(sharp) { return false }
    } else {
      for at, zone in zones {
        invariant @both_miss_rows(other, zones[..at], sharp)

        if zone is not :frozen and not @slips_through(other, zone, sharp) { return false }
      }
    }
  }

  true
}

// Whether both sweeps go between the same two boxes of a row.
inline fn Sweep.slips_through(self, other: Sweep, zone: Zone, sharp: Sharp) -> Bool {
  proved require zone is :frozen or not @segment().is_too_sharp(sharp)

  claim if result { both_miss_row(@segment(), other.segment(), zone, sharp) }

  ahead = @first_ahead(zone, sharp)
  proof chart.between_two_misses_all(@segment(), other.segment(), ahead.cell())
  both_fall_short = @is_too_slow(ahead) and other.is_too_slow(ahead)
    or @passes_above(ahead) and other.passes_above(ahead)
  if not both_fall_short { return false }
  if ahead.whole.is_zero() { return true }

  behind = Hazard { zone, whole: ahead.whole.minus(Wide(1)), sharp }
  behind.is_empty()
    or @is_too_fast(behind) and other.is_too_fast(behind)
    or @passes_below(behind) and other.passes_below(behind)
}

inline fn Sweep.first_ahead(self, zone: Zone, sharp: Sharp) -> Hazard {
  proved require zone is :frozen or not @segment().is_too_sharp(sharp)

  claim result.zone == zone and result.sharp == sharp
  claim not chart.both_overshoot(@segment(), @segment(), result.cell())
  claim chart.both_overshoot(@segment(), @segment(), Cell {
    zone,
    whole: result.whole.value() - 1,
    sharp,
  })

  // These are the whole spokes where the sweep enters the row.
  whole = if zone is :frozen or @twentieths(sharp.low).is_below(@slowest.smear) {
    @whole
  } else {
    @fastest.advance.times(Wide(sharp.low)).divide(@fastest.smear.times(Wide(20))).0
  }

  var hazard = Hazard { zone, whole, sharp }
  proof chart.overshoots_just_to_entry(@segment(), hazard.cell())
  if @overshoots(hazard) { hazard.whole = hazard.whole.plus(Wide(1)) }
  hazard
}

inline fn Sweep.overshoots(self, hazard: Hazard) -> Bool {
  claim result == chart.both_overshoot(@segment(), @segment(), hazard.cell())

  hazard.is_empty() or @is_too_fast(hazard) or @passes_below(hazard)
}

// Less than a whole spoke is never frozen or crawling.
inline fn Hazard.is_empty(self) -> Bool { @whole.is_zero() and @zone.low == 0 }

// A sweep can miss a box on any of its four sides, or by passing one of two corners.

inline fn Sweep.is_too_sharp(self, sharp: Sharp) -> Bool {
  claim result == @segment().is_too_sharp(sharp)

  not @twentieths(sharp.low).is_below(@fastest.smear)
}

inline fn Sweep.is_too_smeared(self, sharp: Sharp) -> Bool {
  claim result == @segment().is_too_smeared(sharp)

  not @slowest.smear.is_below(@twentieths(sharp.high))
}

inline fn Sweep.is_too_slow(self, hazard: Hazard) -> Bool {
  claim result == @segment().is_too_slow(hazard.cell())

  is_apart(hazard.zone, @fastest.advance, @twentieth.times(hazard.left()))
}

inline fn Sweep.is_too_fast(self, hazard: Hazard) -> Bool {
  claim result == @segment().is_too_fast(hazard.cell())

  is_apart(hazard.zone, @twentieth.times(hazard.right()), @slowest.advance)
}

inline fn Sweep.passes_above(self, hazard: Hazard) -> Bool {
  claim result == @segment().passes_above(hazard.cell())

  hazard.zone is not :frozen
    and not @fastest.smear.times(hazard.left())
      .is_below(@fastest.advance.times(Wide(hazard.sharp.high)))
}

inline fn Sweep.passes_below(self, hazard: Hazard) -> Bool {
  claim result == @segment().passes_below(hazard.cell())

  hazard.zone is not :frozen
    and not @fastest.advance.times(Wide(hazard.sharp.low))
      .is_below(@fastest.smear.times(hazard.right()))
}

inline fn Sweep.twentieths(self, count: Natural) -> Wide { @twentieth.times(Wide(count)) }

// The advances at a box's two sides, in twentieths.
inline fn Hazard.left(self) -> Wide { @whole.times(Wide(20)).plus(Wide(@zone.low)) }
inline fn Hazard.right(self) -> Wide { @whole.times(Wide(20)).plus(Wide(@zone.high)) }

// Whether something that ends at `end` is clear of something that starts at `start`, if one of the
// two is this zone.
inline fn is_apart(zone: Zone, end: Wide, start: Wide) -> Bool {
  if zone.has_ends { end.is_below(start) } else { not start.is_below(end) }
}
