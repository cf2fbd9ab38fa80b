// Whole numbers of any length, never negative. Most are short, and those need no allocation.
import big { Nat }

type Short = i128 where it >= 0

// A number is long only if it has to be, so `==` compares values.
type Digits = short(Short) | long(Nat)

pub type Wide { digits: Digits }

Wide is Equal

pub Wide is Shown {
  fn text(self) -> Text { @to_nat().decimal() }
}

pub spec fn Wide.value(self) -> Int {
  claim result >= 0

  match @digits {
    :short(number) => number
    :long(number) => number.value()
  }
}

pub fn Wide.new(number: i128) -> Wide {
  require number >= 0

  claim result.value() == number

  Wide { digits: :short(number) }
}

pub inline fn Wide.plus(self, other: Wide) -> Wide {
  claim result.value() == @value() + other.value()

  if @digits is :short(a) and other.digits is :short(b) and a.checked_add(b) is some(sum) {
    return Wide(sum)
  }

  from_nat(@to_nat().add(other.to_nat()))
}

pub inline fn Wide.times(self, other: Wide) -> Wide {
  claim result.value() == @value() * other.value()

  if @digits is :short(a) and other.digits is :short(b) {
    // The search spends much of its time here, and a product of two Ints needs no checking.
    if Int.of(a) is some(x) and Int.of(b) is some(y) { return Wide(i128(x) * y) }
    if a.checked_mul(b) is some(product) { return Wide(product) }
  }

  from_nat(@to_nat().mul(other.to_nat()))
}

// The same for a small factor. Every frame is judged with several of these, and they seldom need
// the slow check of a product of two i128s.
pub inline fn Wide.times_small(self, factor: u8) -> Wide {
  claim result.value() == @value() * factor

  if @digits is :short(a) and a < 1 << 119 { return Wide(a * factor) }
  @times(Wide(factor))
}

pub fn Wide.minus(self, other: Wide) -> Wide {
  require not @is_below(other)

  claim result.value() == @value() - other.value()

  if @digits is :short(a) and other.digits is :short(b) { return Wide(a - b) }
  from_nat(@to_nat().checked_sub(other.to_nat()) else panic("the other is no larger"))
}

// Returns the quotient and the remainder.
pub inline fn Wide.divide(self, divisor: Wide) -> (Wide, Wide) {
  require not divisor.is_zero()

  claim result.0.value() == @value() / divisor.value()
  claim result.1.value() == @value() % divisor.value()

  if @digits is :short(a) and divisor.digits is :short(b) { return (Wide(a / b), Wide(a % b)) }

  division = @to_nat().div_rem(divisor.to_nat()) else panic("the divisor isn't 0")
  (from_nat(division.quotient), from_nat(division.remainder))
}

pub inline fn Wide.is_below(self, other: Wide) -> Bool {
  claim result == (@value() < other.value())

  if @digits is :short(a) and other.digits is :short(b) { return a < b }

  @to_nat().compare(other.to_nat()) < 0
}

pub inline fn Wide.is_zero(self) -> Bool {
  claim result == (@value() == 0)

  match @digits {
    :short(number) => number == 0
    :long(number) => number.is_zero()
  }
}

pub fn Wide.to_int(self) -> Int? {
  if @digits is :short(number) { Int.of(number) } else { none }
}

pub fn Wide.to_float(self) -> F64 {
  match @digits {
    :short(number) => F64(number)
    :long(number) => number.to_integer().to_float() else F64.infinity()
  }
}

fn Wide.to_nat(self) -> Nat {
  claim result.value() == @value()

  match @digits {
    :short(number) => big.Integer.from_i128(number).magnitude
    :long(number) => number
  }
}

fn from_nat(take number: Nat) -> Wide {
  claim result.value() == number.value()

  integer = number.to_integer()
  if integer.to_i128() is some(short) { return Wide(short) }
  Wide { digits: :long(integer.magnitude) }
}
