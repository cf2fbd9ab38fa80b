fn speeds(original: Int, limit: Percent) -> List<Int> {
  speeds_near(original, limit).map(choice => choice.speed)
}

fn marks(original: Int, percent: Int, step: Step) -> List<Int> {
  speeds_for(original, Fraction(percent), step).map(choice => choice.speed)
}

fn angles(original: Int, longest: Int) -> List<Text> {
  shutters_from(Fraction(original, 360), Fraction(longest, 360))
    .map(choice => choice.shutter.times(Fraction(360)).exact_text())
}

test "speeds go out in half percents, and include the limit itself" {
  expect speeds(1000, Fraction(12, 10)) == [1000, 995, 1005, 990, 1010, 988, 1012]
  expect speeds(1000, Fraction(0)) == [1000]
}

test "a stop stays a stop, and a wagon that moves keeps moving" (original: u16) {
  expect speeds(original, Fraction(9999, 100)).all(speed => (speed == 0) == (original == 0))
}

test "with a speedometer, each speed but the original is rounded, and is offered once" {
  expect marks(21_600, 12, 1000) == [21_600, 21_000, 22_000, 23_000, 20_000, 24_000]
  expect marks(20_000, 5, 1000) == [20_000, 19_000, 21_000]
  expect marks(21_999, 0, 1000) == [21_999]
}

test "a mark that no speed is rounded to isn't offered" {
  expect marks(2000, 1, 3) == [2000, 1989, 2010, 1980, 2019]
}

test "a speed that's halfway between two marks goes toward the original" {
  expect marks(1000, 2, 2) == [1000, 996, 1004, 990, 1010, 986, 1014, 980, 1020]
}

test "a mark past the limit is left out, and one just on it is kept" {
  expect marks(21_600, 10, 1000) == [21_600, 21_000, 22_000, 23_000, 20_000]
  expect marks(20_000, 10, 2000) == [20_000, 18_000, 22_000]
  expect marks(20_000, 9, 2000) == [20_000]
}

test "rounding neither stops a wagon nor starts one" {
  expect marks(400, 99, 1000) == [400]
  expect marks(1000, 99, 1000) == [1000]
  expect marks(0, 99, 1000) == [0]
}

test "a mark may be too large for an Int" {
  expect marks(9_000_000_000_000_000_000, 2, each(10_000_000_000_000_000_000, i128(1) << 125))
    == [9_000_000_000_000_000_000]
}

test "a change is measured to the mark" {
  expect speeds_for(20_400, Fraction(3), 1000)
      .map(choice => (Int(choice.speed), Int(choice.effort)))
    == [(20_400, 0), (20_000, 19_607), (21_000, 29_411)]
}

test "shutters open in fives of degrees, and include the limit itself" {
  expect angles(172, 187) == ["172", "175", "180", "185", "187"]
  expect angles(350, 360) == ["350", "355", "360"]
  expect angles(180, 180) == ["180"]
}
