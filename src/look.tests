fn thousandths(parts: Int) -> Spokes { Spokes { parts: Wide(parts), per_spoke: Wide(1000) } }

fn sharp(advance: Int) -> Look { judge(thousandths(advance), thousandths(0)) }

test "each look begins and ends where it should" {
  expect sharp(0) is :stopped
  expect sharp(each(1, 449, 1050, 1449, 7050)) is :forward
  expect sharp(each(450, 500, 1450, 1500)) is :flickering
  expect sharp(each(501, 999, 1501, 1999)) is :backward
  expect sharp(each(1000, 2000, 7000)) is :frozen
  expect sharp(each(1001, 1049, 7049)) is :crawling
}

test "a smear hides the direction in three ranges, which include their ends" {
  advance = thousandths(9900)
  expect judge(advance, thousandths(each(899, 1101, 1450, 1799, 2201, 2699))) is :backward
  expect judge(advance, thousandths(each(900, 1000, 1100, 1800, 2200, 2700, 3500))) is :blurred
}

test "a smear that misses a range by too little for a float is outside it" {
  tenth = Wide(1 << 100).times(Wide(each<i128>(1, 1 << 100)))
  per_spoke = tenth.times(Wide(10))
  for end in [9, 11, 18, 22, 27] {
    parts = tenth.times(Wide(end))
    outside = if end is 11 | 22 { parts.plus(Wide(1)) } else { parts.minus(Wide(1)) }
    expect judge(thousandths(2900), Spokes { parts, per_spoke }) is :blurred
    expect judge(thousandths(2900), Spokes { parts: outside, per_spoke }) is :backward
  }
}

test "a whole spoke per frame is frozen, however blurred" {
  expect judge(thousandths(1000), thousandths(1000)) is :frozen
  expect judge(thousandths(4000), thousandths(each(900, 1500, 2000, 2700, 4000))) is :frozen
}

test "a difference too small for a float still counts" {
  per_spoke = Wide(1 << 100).times(Wide(each<i128>(1, 1 << 100)))
  expect judge(Spokes { parts: per_spoke.minus(Wide(1)), per_spoke }, thousandths(0)) is :backward
  expect judge(Spokes { parts: per_spoke, per_spoke }, thousandths(0)) is :frozen
  expect judge(Spokes { parts: per_spoke.plus(Wide(1)), per_spoke }, thousandths(0)) is :crawling
}
