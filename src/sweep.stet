// The misleading looks that a frame could take, if its speed were multiplied by some factor in a
// range. Think of a chart with the advance along one side and the smear up the other. The
// misleading looks are boxes on it, and the range sweeps out a piece of a line from the origin.
import ./fraction { Natural }
import ./look { Look }
import ./shot { Percent }
import ./wide { Wide }

// Every factor from `least / per` to `most / per`, ends included.
pub data Factors { least: Wide, most: Wide, per: Wide }
  where not per.is_zero(), not most.is_zero(), not most.is_below(least)

pub fn factors_within(drift: Percent) -> Factors {
  per = 100 * i128(drift.bottom)
  Factors { least: Wide(per - drift.top), most: Wide(per + drift.top), per: Wide(per) }
}

// The advances that have each misleading look, in twentieths of a spoke past a whole number.
// They're in the order that the report names them.
pub table Zone | look: Look  | low: Natural | high: Natural | has_ends: Bool {
  frozen       | :frozen     | 0            | 0             | true
  backward     | :backward   | 10           | 20            | false
  flickering   | :flickering | 9            | 10            | true
  crawling     | :crawling   | 0            | 1             | false
}

// The smears that don't blur, in twentieths of a spoke. None of them includes its ends.
pub table Sharp | low: Natural | high: Natural {
  under_one     | 0            | 18
  under_two     | 22           | 36
  under_three   | 44           | 54
}

// One box on the chart. A frozen one goes all the way up, whatever its `sharp` is.
pub data Hazard { zone: Zone, whole: Wide, sharp: Sharp = :under_one }

// The ways that a sweep can miss a box: on one of its four sides, or past one of two corners.
type Miss = too_slow | too_fast | too_sharp | too_smeared | passes_above | passes_below

// A place on the chart, in a sweep's own units.
data Point { advance: Wide, smear: Wide }

pub type Sweep { slowest: Point, fastest: Point, twentieth: Wide } where not twentieth.is_zero()

// As planned, the frame advances `advance / per_spoke` spokes, and smears `smear / per_spoke`.
pub fn Sweep.new(advance: Wide, smear: Wide, per_spoke: Wide, factors: Factors) -> Sweep {
  require not per_spoke.is_zero()

  (least, most) = (factors.least.times(Wide(20)), factors.most.times(Wide(20)))
  Sweep {
    slowest: Point { advance: advance.times(least), smear: smear.times(least) },
    fastest: Point { advance: advance.times(most), smear: smear.times(most) },
    twentieth: per_spoke.times(factors.per),
  }
}

// Returns a box that the sweep touches, or none if the frame looks right at every factor.
pub fn Sweep.hazard(self) -> Hazard? {
  whole = @least_whole()
  for frozen in [Hazard { zone: :frozen, whole }, Hazard { zone: :frozen, whole: next(whole) }] {
    if @touches(frozen) { return frozen }
  }

  // So the whole sweep is between these two whole numbers.
  for sharp in Sharp.all {
    if not @reaches(sharp) { continue }

    for zone in [Zone.backward, Zone.flickering, Zone.crawling] {
      hazard = Hazard { zone, whole, sharp }
      if @touches(hazard) { return hazard }
    }
  }

  none
}

pub fn Sweep.could_look(self, zone: Zone) -> Bool {
  if zone is :frozen {
    return @touches_this_or_next(Hazard { zone, whole: @least_whole() })
  }

  for sharp in Sharp.all {
    if not @reaches(sharp) { continue }

    if @touches_this_or_next(Hazard { zone, whole: @least_whole_in(sharp), sharp }) { return true }
  }

  false
}

// Takes two sweeps of one leg that touch nothing. If they miss each box in the same way, then so
// does the sweep of every frame between them.
pub fn Sweep.is_clear_until(self, other: Sweep) -> Bool {
  whole = @least_whole()
  if other.least_whole() != whole { return false }

  for sharp in Sharp.all {
    for zone in [Zone.backward, Zone.flickering, Zone.crawling] {
      hazard = Hazard { zone, whole: copy whole, sharp }
      if hazard.exists()
          and not Miss.all.any(way => @misses(hazard, way) and other.misses(hazard, way)) {
        return false
      }
    }
  }

  true
}

// A sweep may cross any number of spokes, but it can't get past two boxes without touching one.
fn Sweep.touches_this_or_next(self, hazard: Hazard) -> Bool {
  @touches(hazard) or @touches(Hazard { ..hazard, whole: next(hazard.whole) })
}

fn next(whole: Wide) -> Wide { whole.plus(Wide(1)) }

fn Sweep.least_whole(self) -> Wide { @slowest.advance.divide(@twentieth.times(Wide(20))).0 }

// Returns the whole spokes in the advance, where the sweep first has one of these smears.
fn Sweep.least_whole_in(self, sharp: Sharp) -> Wide {
  require not @fastest.smear.is_zero()

  if @twentieth.times(Wide(sharp.low)).is_below(@slowest.smear) { return @least_whole() }
  @fastest.advance.times(Wide(sharp.low)).divide(@fastest.smear.times(Wide(20))).0
}

fn Sweep.reaches(self, sharp: Sharp) -> Bool {
  @twentieth.times(Wide(sharp.low)).is_below(@fastest.smear)
    and @slowest.smear.is_below(@twentieth.times(Wide(sharp.high)))
}

// Less than a whole spoke is never frozen or crawling.
fn Hazard.exists(self) -> Bool { @zone.low > 0 or not @whole.is_zero() }

pub fn Sweep.touches(self, hazard: Hazard) -> Bool {
  hazard.exists() and not Miss.all.any(way => @misses(hazard, way))
}

inline fn Sweep.misses(self, hazard: Hazard, way: Miss) -> Bool {
  (zone, sharp) = (hazard.zone, hazard.sharp)
  match way {
    :too_slow => zone.is_apart(@fastest.advance, @twentieth.times(hazard.edge(zone.low)))
    :too_fast => zone.is_apart(@twentieth.times(hazard.edge(zone.high)), @slowest.advance)
    _ if zone is :frozen => false
    :too_sharp => not @twentieth.times(Wide(sharp.low)).is_below(@fastest.smear)
    :too_smeared => not @slowest.smear.is_below(@twentieth.times(Wide(sharp.high)))
    :passes_above => not @fastest.smear.times(hazard.edge(zone.low))
      .is_below(@fastest.advance.times(Wide(sharp.high)))
    :passes_below => not @fastest.advance.times(Wide(sharp.low))
      .is_below(@fastest.smear.times(hazard.edge(zone.high)))
  }
}

// Returns the advance that's `past` twentieths beyond its whole spokes, in twentieths.
inline fn Hazard.edge(self, past: Natural) -> Wide { @whole.times(Wide(20)).plus(Wide(past)) }

// Whether something that ends at `end` is clear of something that starts at `start`, if one of the
// two is this zone.
inline fn Zone.is_apart(self, end: Wide, start: Wide) -> Bool {
  if @has_ends { end.is_below(start) } else { not start.is_below(end) }
}
