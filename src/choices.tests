fn speeds(original: Int, limit: Percent) -> List<Int> {
  speeds_near(original, limit).map(choice => choice.speed)
}

fn angles(original: Int, longest: Int) -> List<Text> {
  shutters_from(Fraction(original, 360), Fraction(longest, 360))
    .map(choice => choice.shutter.times(Fraction(360)).exact_text())
}

test "speeds go out in half percents, and include the limit itself" {
  expect speeds(1000, Fraction(12, 10)) == [1000, 995, 1005, 990, 1010, 988, 1012]
  expect speeds(1000, Fraction(0)) == [1000]
}

test "a stop stays a stop, and a wagon that moves keeps moving" (original: u16) {
  expect speeds(original, Fraction(9999, 100)).all(speed => (speed == 0) == (original == 0))
}

test "shutters open in fives of degrees, and include the limit itself" {
  expect angles(172, 187) == ["172", "175", "180", "185", "187"]
  expect angles(350, 360) == ["350", "355", "360"]
  expect angles(180, 180) == ["180"]
}
