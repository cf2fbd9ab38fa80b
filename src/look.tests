fn thousandths(parts: Int) -> Spokes { Spokes { parts: Wide(parts), per_spoke: Wide(1000) } }

fn sharp(advance: Int) -> Look { judge(thousandths(advance), thousandths(0)) }

test "each look begins and ends where it should" {
  expect sharp(0) is :stopped
  expect sharp(each(1, 449, 1050, 1449, 7050)) is :forward
  expect sharp(each(450, 500, 1450, 1500)) is :flickering
  expect sharp(each(501, 999, 1501, 1999)) is :backward
  expect sharp(each(1000, 2000, 7000)) is :frozen
  expect sharp(each(1001, 1049, 7049)) is :crawling
}

test "a smear of a whole gap hides the direction" {
  expect judge(thousandths(1900), thousandths(999)) is :backward
  expect judge(thousandths(1900), thousandths(1000)) is :blurred
}

test "a whole spoke per frame is frozen, however blurred" {
  expect judge(thousandths(1000), thousandths(1000)) is :frozen
}

test "a difference too small for a float still counts" {
  per_spoke = Wide(1 << 100).times(Wide(each<i128>(1, 1 << 100)))
  expect judge(Spokes { parts: per_spoke.minus(Wide(1)), per_spoke }, thousandths(0)) is :backward
  expect judge(Spokes { parts: per_spoke, per_spoke }, thousandths(0)) is :frozen
  expect judge(Spokes { parts: per_spoke.plus(Wide(1)), per_spoke }, thousandths(0)) is :crawling
}
