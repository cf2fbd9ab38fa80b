fn measure(line: Str, kind: Kind) -> Fraction {
  var words = Words(line)
  quantity = words.quantity([kind])
  words.end()
  quantity.in_base_units()
}

test "a unit may follow its number with or without a space" {
  expect measure(each("36 km/h", "36km/h", "\t10m/s  # a comment"), :speed) == Fraction(10)
  expect measure(each("1/50 s", "1/50s", "20ms"), :time) == Fraction(1, 50)
}

test "units have their legal sizes" {
  expect measure(each("12 in", "1 ft", "30.48 cm", "304.8 mm"), :length) == Fraction(3048, 10_000)
  expect measure("3600 mph", :speed) == Fraction(1_609_344, 1000)
}

test "a mistake says what was expected" {
  expect measure("3", :time) fails Mistake {
    message: "expected a unit (s or ms), but the line ends",
    ..,
  }

  expect measure("3m", :time) fails Mistake {
    message: "expected a unit (s or ms), but found 'm'",
    ..,
  }

  expect measure("3 s x", :time) fails Mistake {
    message: "expected the end of the line, but found 'x'",
    ..,
  }

  expect measure("-3s", :time) fails Mistake {
    message: "expected a number such as 12, 0.75 or 1/48, but found '-3s'",
    ..,
  }
}
