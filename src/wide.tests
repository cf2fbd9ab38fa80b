fn power_of_two(n: Int) -> Wide {
  var power = Wide(1)
  for _ in 0..n { power = power.plus(power) }
  power
}

test "a number goes on past an i128, and is the same as ever when it comes back" {
  largest = Wide(i128.max_value())
  expect largest.plus(Wide(1)) == power_of_two(127)
  expect power_of_two(127).minus(Wide(1)) == largest
  expect power_of_two(200).divide(power_of_two(190)) == (Wide(1024), Wide(0))
  expect "{power_of_two(64).times(power_of_two(64))}" == "340282366920938463463374607431768211456"
  expect power_of_two(each(100, 200)).times(Wide(0)) == Wide(0)
}

test "short and long numbers become floats" (bits: u8) {
  expect power_of_two(bits).to_float() == 2.0.powi(bits)
}

test "a small factor gives the same product as any other, around the end of an i128" (factor: u8) {
  number = power_of_two(each(0, 64, 119, 120, 127, 200)).minus(Wide(each(0, 1)))
  expect number.times_small(factor) == number.times(Wide(factor))
}
