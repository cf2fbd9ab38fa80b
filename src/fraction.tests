test "whole numbers, decimals and fractions are read exactly" {
  expect parse("24") == Fraction(24)
  expect parse("0.750") == Fraction(3, 4)
  expect parse(".5") == Fraction(1, 2)
  expect parse("24000/1001") == Fraction(24_000, 1001)
  expect parse("1/43.2") == Fraction(5, 216)
}

test "anything else isn't a number" {
  expect parse(each("", ".", "-1", "1/0", "1/", "/2", "1/2/3", "1.2.3", "1e3", "1,5")) is none
}

test "a number that doesn't fit is refused and not rounded" {
  expect parse(each("99999999999999999999", "0.0000000000000000001")) fails TooManyDigits {}
  expect Fraction(1 << 40).times(Fraction(1 << 40)) fails TooManyDigits {}
}

test "a product is exact and in lowest terms" (a: u8, b: u8, c: u8, d: u8) {
  product = Fraction(a, Int(b) + 1).times(Fraction(c, Int(d) + 1))
  expect product.top * (Int(b) + 1) * (Int(d) + 1) == Int(a) * c * product.bottom
  expect product.top.gcd(product.bottom) == 1
}

test "what's printed reads back the same" (top: u32, bottom: u16) {
  value = Fraction(top, Int(bottom) + 1)
  expect parse(value.exact_text()) == value
}

test "a fraction has as many digits as its top and bottom are written with" (value: Fraction) {
  expect value.digit_count() == "{value.top}{value.bottom}".size
}

type Digits = Int where 0 <= it < 1_000_000_000_000_000_000
type Places = Int where 0 <= it <= 18

test "a decimal of up to 18 digits is printed as it's written, but for trailing zeros" (
  digits: Digits,
  places: Places,
) {
  unit = 10.pow(places)
  written = "{digits / unit}.{(digits % unit).zero_pad(places)}".without_trailing_zeros()
  expect Fraction(digits, unit).exact_text() == written
  expect exact_text(Wide(3 * digits), 3 * unit) == written
}

test "a number with no such decimal stays a fraction" {
  text = each(
    "20/3",
    "24000/1001",
    "1/524288",                        // 19 places
    "262145/262144",                   // 18 places, after a 1
    "1234567890123456789/1000000000",  // 19 digits
  )

  expect parse(text)?.exact_text() == text
}

expect Fraction(108, 5).exact_text() == "21.6"
expect Fraction(100).exact_text() == "100"
expect Fraction(1, 48).exact_text() == "1/48"
expect Fraction(5, 2).rounded() == 3
expect Fraction(249, 100).rounded() == 2

test "a number with too many digits for a Fraction is printed the same way" {
  expect exact_text(Wide(12_000_000_000_000_000_000_500), 1000) == "12000000000000000000.5"
  expect exact_text(Wide(10_000_000_000_000_000_000_000), 3000) == "10000000000000000000/3"
  expect exact_text(Wide(0), 3000) == "0"
}
