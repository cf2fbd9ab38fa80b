test "a product is traced to the number with more digits, or to the first if they have as many" {
  (one, two) = (Traced(Fraction(7), 1), Traced(Fraction(24), 2))
  expect one.times(two) == Traced { ..two, value: Fraction(168) }
  expect two.times(one) == Traced { ..two, value: Fraction(168) }
  expect two.times(Traced(Fraction(25), 3)).line_number == 2
}

test "a number goes by the digits on its line, however it's scaled" {
  scaled = Traced(Fraction(7), 1).scaled(Fraction(1 << 60))
  expect scaled.scaled(Fraction(24)) fails Mistake { line_number: 1, .. }
  expect scaled.times(Traced(Fraction(24), 2)) fails Mistake { line_number: 2, .. }
}
