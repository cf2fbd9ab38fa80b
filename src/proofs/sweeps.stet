// Why the sweeps of a ramp's frames say which of them could mislead, and may be taken by halves.
import ../chart { Cell, Segment, both_miss, both_miss_zone }
import ../ideal { Factor, Ramp, Range, Turn }
import ../look { Zone }
import ../shot { Percent, Shutter }
import ../sweep { Hazard }
import ./boxes { Place }

// One wheel on one ramp, at every factor in a range.
pub spec data Course { rate: Turn, shutter: Shutter, ramp: Ramp, range: Range }
  where ramp.frames > 0

pub spec fn Course.has(self, step: Int) -> Bool {
  0 <= step < @ramp.frames
    and @rate.top >= 0
    and @ramp.first_speed >= 0
    and @ramp.last_speed >= 0
    and @range.is_sound()
}

// The advance is put over the smear's denominator.
pub spec fn Course.place(self, step: Int) -> Place {
  smear = ideal.smear(@rate, @shutter, @ramp, step)
  advance = ideal.advance(@rate, @ramp, step).top * @shutter.bottom * @shutter.bottom
  Place { advance, smear: smear.top, gap: smear.bottom }
}

pub spec fn Course.swept(self, step: Int) -> Segment {
  opaque

  @place(step).swept(@range)
}

pub spec fn Course.could_look(self, step: Int, zone: Zone) -> Bool {
  ideal.could_look(@rate, @shutter, @ramp, step, @range, zone.look)
}

// Both ends are included.
pub spec fn Course.some_could_look(self, first: Int, last: Int, zone: Zone) -> Bool {
  any step in first..last + 1 { @could_look(step, zone) }
}

pub spec fn Course.could_mislead(self, step: Int) -> Bool {
  ideal.could_mislead(@rate, @shutter, @ramp, step, @range)
}

proof fn moves_or_stands(course: Course, step: Int) {
  require course.has(step)

  claim course.place(step).is_possible()

  shutter = course.shutter
  turns_unless_still(course, step, shutter.top, shutter.bottom)
}

proof fn turns_unless_still(course: Course, step: Int, open: Int, slices: Int) {
  require course.has(step), 0 < open <= slices

  spec top = ideal.turn(course.rate, course.ramp, step, open, slices).top
  claim top >= 0
  claim (top == 0)
    == (course.rate.top == 0 or course.ramp.first_speed + course.ramp.last_speed == 0)

  // The average speed is a mix of the ramp's two ends, with some of each.
  middle = 2 * slices * step + open
  rest = 2 * slices * course.ramp.frames - middle
  prove top
    == course.rate.top * open * (course.ramp.first_speed * rest + course.ramp.last_speed * middle)
}

proof fn looks_as_its_place(course: Course, step: Int, factor: Factor) {
  claim course.place(step).times(factor).look()
    == ideal.seen(course.rate.times(factor), course.shutter, course.ramp, step)

  place = course.place(step).times(factor)
  advance = ideal.advance(course.rate.times(factor), course.ramp, step)
  smear = ideal.smear(course.rate.times(factor), course.shutter, course.ramp, step)
  scale = course.shutter.bottom * course.shutter.bottom
  prove place.smear == smear.top, place.gap == smear.bottom
  prove place.advance == advance.top * scale, place.gap == advance.bottom * scale
  terms_dont_matter(advance.top, advance.bottom, scale, smear.is_sharp())
}

proof fn terms_dont_matter(parts: Int, gap: Int, scale: Int, is_sharp: Bool) {
  require gap > 0, scale > 0

  claim look.look_of(parts * scale, gap * scale, is_sharp) == look.look_of(parts, gap, is_sharp)

  prove (parts * scale) % (gap * scale) == parts % gap * scale
}

pub proof fn touching_could_look(course: Course, step: Int, cell: Cell) {
  require course.has(step), course.swept(step).touches(cell)

  claim course.could_look(step, cell.zone), course.could_mislead(step)

  moves_or_stands(course, step)
  boxes.touching_can_happen(course.place(step), course.range, cell)
  prove every factor: Factor {
    course.place(step).times(factor).look()
      == ideal.seen(course.rate.times(factor), course.shutter, course.ramp, step)
  } by {
    looks_as_its_place(course, step, factor)
  }
}

pub proof fn missing_cannot_look(course: Course, step: Int, zone: Zone) {
  require course.has(step), both_miss_zone(course.swept(step), course.swept(step), zone)

  claim not course.could_look(step, zone)

  moves_or_stands(course, step)
  prove every factor: Factor {
    if course.range.has(factor) {
      ideal.seen(course.rate.times(factor), course.shutter, course.ramp, step) != zone.look
    }
  } by {
    looks_as_its_place(course, step, factor)
    if course.place(step).times(factor).look() == zone.look {
      boxes.missing_cannot_happen(course.place(step), course.range, zone, factor)
    }
  }
}

pub proof fn looks_just_if_touching(course: Course, step: Int, zone: Zone) {
  require course.has(step)

  spec swept = course.swept(step)
  claim course.could_look(step, zone) == not both_miss_zone(swept, swept, zone)

  if both_miss_zone(swept, swept, zone) { missing_cannot_look(course, step, zone) }
  prove every cell: Cell {
    if swept.touches(cell) { course.could_look(step, cell.zone) }
  } by {
    touching_could_look(course, step, cell)
  }
}

proof fn misleads_in_some_zone(course: Course, step: Int) {
  claim course.could_mislead(step)
    == (course.could_look(step, :frozen)
      or course.could_look(step, :backward)
      or course.could_look(step, :flickering)
      or course.could_look(step, :crawling))
}

pub spec fn both_miss_all(a: Segment, b: Segment) -> Bool {
  both_miss_zone(a, b, :frozen)
    and both_miss_zone(a, b, :backward)
    and both_miss_zone(a, b, :flickering)
    and both_miss_zone(a, b, :crawling)
}

pub proof fn hazard_settles_it(course: Course, step: Int, found: Hazard?) {
  require course.has(step)
  require if found is some(hazard) {
    course.swept(step).touches(hazard.cell())
  } else {
    both_miss_all(course.swept(step), course.swept(step))
  }

  claim course.could_mislead(step) == (found is not none)

  if found is some(hazard) {
    touching_could_look(course, step, hazard.cell())
  } else {
    missing_cannot_look(course, step, :frozen)
    missing_cannot_look(course, step, :backward)
    missing_cannot_look(course, step, :flickering)
    missing_cannot_look(course, step, :crawling)
    misleads_in_some_zone(course, step)
  }
}

// `middle` is `before` frames after `first`, and `after` frames before `last`.
spec fn is_mix(first: Int, middle: Int, last: Int, before: Int, after: Int) -> Bool {
  (before + after) * middle == after * first + before * last
}

spec fn are_mixed(first: Segment, middle: Segment, last: Segment, before: Int, after: Int) -> Bool {
  before > 0
    and after >= 0
    and middle.twentieth == first.twentieth
    and last.twentieth == first.twentieth
    and is_mix(first.slow_advance, middle.slow_advance, last.slow_advance, before, after)
    and is_mix(first.slow_smear, middle.slow_smear, last.slow_smear, before, after)
    and is_mix(first.advance, middle.advance, last.advance, before, after)
    and is_mix(first.smear, middle.smear, last.smear, before, after)
}

proof fn sweeps_change_evenly(course: Course, first: Int, step: Int, last: Int) {
  require first < step <= last

  claim are_mixed(
    course.swept(first),
    course.swept(step),
    course.swept(last),
    step - first,
    last - step,
  )

  (a, b, c) = (course.place(first), course.place(step), course.place(last))
  prove is_mix(a.advance, b.advance, c.advance, step - first, last - step)
  prove is_mix(a.smear, b.smear, c.smear, step - first, last - step)
  places_mix(a, b, c, course.range, step - first, last - step)
}

proof fn places_mix(a: Place, b: Place, c: Place, range: Range, before: Int, after: Int) {
  require before > 0, after >= 0, b.gap == a.gap, c.gap == a.gap
  require is_mix(a.advance, b.advance, c.advance, before, after),
    is_mix(a.smear, b.smear, c.smear, before, after)

  claim are_mixed(a.swept(range), b.swept(range), c.swept(range), before, after)
}

proof fn mix_is_between(first: Int, middle: Int, last: Int, before: Int, after: Int) {
  require before > 0, after >= 0, is_mix(first, middle, last, before, after)

  claim first <= middle <= last or last <= middle <= first
}

// How far the segment's fast end is to one side of the line from the origin through a corner.
spec fn lean(of: Segment, advance: Int, smear: Int) -> Int {
  of.advance * smear - of.smear * advance
}

proof fn lean_is_between(
  a: Segment,
  b: Segment,
  c: Segment,
  before: Int,
  after: Int,
  advance: Int,
  smear: Int,
) {
  require are_mixed(a, b, c, before, after)

  claim lean(a, advance, smear) <= lean(b, advance, smear) <= lean(c, advance, smear)
    or lean(c, advance, smear) <= lean(b, advance, smear) <= lean(a, advance, smear)

  mix_is_between(
    lean(a, advance, smear),
    lean(b, advance, smear),
    lean(c, advance, smear),
    before,
    after,
  )
}

// Each way to miss a box is a straight line on the chart, which a ramp can cross only once.
proof fn crosses_once(a: Segment, b: Segment, c: Segment, before: Int, after: Int, cell: Cell) {
  require are_mixed(a, b, c, before, after)

  claim if both_miss(a, c, cell) { not b.touches(cell) }
  claim if a.touches(cell) and c.touches(cell) { b.touches(cell) }

  mix_is_between(a.slow_advance, b.slow_advance, c.slow_advance, before, after)
  mix_is_between(a.slow_smear, b.slow_smear, c.slow_smear, before, after)
  mix_is_between(a.advance, b.advance, c.advance, before, after)
  mix_is_between(a.smear, b.smear, c.smear, before, after)
  lean_is_between(a, b, c, before, after, cell.left(), cell.sharp.high)
  lean_is_between(a, b, c, before, after, cell.right(), cell.sharp.low)
}

pub proof fn touches_between(course: Course, first: Int, step: Int, last: Int, cell: Cell) {
  require first < step <= last, course.has(step)
  require course.swept(first).touches(cell), course.swept(last).touches(cell)

  claim course.could_mislead(step)

  crosses_once(
    course.swept(first),
    course.swept(step),
    course.swept(last),
    step - first,
    last - step,
    cell,
  )
  touching_could_look(course, step, cell)
}

pub proof fn misses_between(course: Course, first: Int, step: Int, last: Int, zone: Zone) {
  require first < step <= last, course.has(step)
  require both_miss_zone(course.swept(first), course.swept(last), zone)

  claim not course.could_look(step, zone)

  (a, b, c) = (course.swept(first), course.swept(step), course.swept(last))
  sweeps_change_evenly(course, first, step, last)
  prove every cell: Cell {
    if both_miss(a, c, cell) { both_miss(b, b, cell) }
  } by {
    crosses_once(a, b, c, step - first, last - step, cell)
  }

  missing_cannot_look(course, step, zone)
}

pub proof fn safe_between(course: Course, first: Int, step: Int, last: Int) {
  require first < step <= last,
    course.has(step),
    both_miss_all(course.swept(first), course.swept(last))

  claim not course.could_mislead(step)

  misses_between(course, first, step, last, :frozen)
  misses_between(course, first, step, last, :backward)
  misses_between(course, first, step, last, :flickering)
  misses_between(course, first, step, last, :crawling)
  misleads_in_some_zone(course, step)
}

// Counts the frames that could mislead among the steps `from..to`.
pub spec fn Course.unsafe_steps(self, from: Int, to: Int) -> Int {
  range_list(from, to).count(step => @could_mislead(step))
}

// The planned speed is within the drift, so a misleading frame is one that could mislead.
pub proof fn unsafe_is_misleading_or_at_risk(course: Course, drift: Percent, steps: Int) {
  require course.range == ideal.within(drift), steps >= 0

  claim course.unsafe_steps(0, steps)
    == ideal.misleading_steps(course.rate, course.shutter, course.ramp, 0, steps)
      + ideal.risky_steps(course.rate, course.shutter, course.ramp, steps, drift)

  if steps > 0 {
    unsafe_is_misleading_or_at_risk(course, drift, steps - 1)
    one = Factor { top: 1, bottom: 1 }
    prove course.range.has(one), course.rate.times(one) == course.rate
  }
}
