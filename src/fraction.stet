// Exact fractions, for the numbers that a scene is written in. They are never negative.
import ./wide { Wide }

pub type Natural = Int where it >= 0
pub type Positive = Int where it > 0

// An exact answer would not fit in the machine's integers. Nothing is ever rounded to make it fit.
pub data TooManyDigits {}

// Everything here returns lowest terms, so `==` compares values.
pub data Fraction { top: Natural, bottom: Positive = 1 }

pub spec fn Fraction.equals(self, top: Int, bottom: Int) -> Bool { @top * bottom == top * @bottom }

pub fn Fraction.new(top: Natural, bottom: Positive = 1) -> Fraction {
  claim result.equals(top, bottom)

  common = top.gcd(bottom)
  Fraction { top: top / common, bottom: bottom / common }
}

// Reads "24", "0.75", "1/48" or "1/43.2". Returns none for anything else.
pub fn parse(text: Str) -> Fraction? {
  (above, below) = text.cut('/')
  dividend = try parse_decimal(above)
  divisor = try parse_decimal(below else "1")
  if divisor.top == 0 { return none }
  dividend.over(divisor)
}

fn parse_decimal(text: Str) -> Fraction? {
  (whole, after_point) = text.cut('.')
  places = after_point else ""
  digits = "{whole}{places}"
  if digits.is_empty() or not digits.bytes.all(byte => byte.is_digit()) { return none }

  top = digits.parse_digits(10) else fail TooManyDigits {}
  bottom = 10.checked_pow(places.size) else fail TooManyDigits {}
  Fraction(top, bottom)
}

pub fn Fraction.times(self, other: Fraction) -> Fraction {
  claim if succeeds { result.equals(@top * other.top, @bottom * other.bottom) }

  // Canceling first keeps the products small.
  left = Fraction(@top, other.bottom)
  right = Fraction(other.top, @bottom)
  top = left.top.checked_mul(right.top) else fail TooManyDigits {}
  bottom = left.bottom.checked_mul(right.bottom) else fail TooManyDigits {}
  Fraction(top, bottom)
}

pub fn Fraction.over(self, divisor: Fraction) -> Fraction {
  require divisor.top > 0

  claim if succeeds { result.equals(@top * divisor.bottom, @bottom * divisor.top) }

  @times(divisor.inverse())
}

pub fn Fraction.inverse(self) -> Fraction {
  require @top > 0

  Fraction { top: @bottom, bottom: @top }
}

pub fn Fraction.is_at_most(self, other: Fraction) -> Bool {
  claim result == (@top * other.bottom <= other.top * @bottom)

  i128(@top) * other.bottom <= i128(other.top) * @bottom
}

// Returns the nearest whole number. A half goes up.
pub fn Fraction.rounded(self) -> Natural {
  claim -@bottom <= 2 * (@top - result * @bottom) < @bottom

  Int((2 * i128(@top) + @bottom) / (2 * i128(@bottom)))
}

// Counts those of the top and the bottom together.
pub fn Fraction.digit_count(self) -> Int { max(@top, 1).ilog10() + 1 + @bottom.ilog10() + 1 }

pub fn Fraction.to_float(self) -> F64 { F64(@top) / F64(@bottom) }

// `parse` reads back any decimal with this many digits. A lone 0 before the point isn't counted.
const most_digits = 18

// A decimal may always have this many places, however many digits its whole part has.
const least_places = 6

// Returns exact text. It's a decimal if one of up to 18 digits or 6 places is exact, and otherwise
// a fraction such as "1/48" or "1/524288".
pub fn Fraction.exact_text(self) -> Text { exact_text(Wide(@top), @bottom) }

// The same, but a decimal only if one of up to 6 places is exact.
pub fn Fraction.six_place_text(self) -> Text { text_with_places(Wide(@top), @bottom, 6) }

// The exact text of `top / bottom`, which may have too many digits for a Fraction.
pub fn exact_text(top: Wide, bottom: Positive) -> Text {
  whole = top.divide(Wide(bottom)).0
  whole_digits = if whole.is_zero() { 0 } else { "{whole}".size }
  text_with_places(top, bottom, max(most_digits - whole_digits, least_places))
}

// Returns a decimal if this many places are enough, or else a fraction.
fn text_with_places(top: Wide, bottom: Positive, places: Natural) -> Text {
  scale = 10.pow(places)
  (whole, left_over) = top.divide(Wide(bottom))
  part = Fraction(left_over.to_int() else panic("it's below the divisor"), bottom)
  if scale % part.bottom != 0 {
    return "{top.divide(Wide(bottom / part.bottom)).0}/{part.bottom}"
  }

  after_point = part.top * (scale / part.bottom)
  "{whole}.{after_point.zero_pad(places)}".without_trailing_zeros()
}
