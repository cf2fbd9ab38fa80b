// Multiplies a scene's numbers exactly. Each number is traced to a line, so that a product with too
// many digits can be refused with the line of a number to shorten.
import ./fraction { Fraction, TooManyDigits }
import ./words { Mistake }

// A number on a line of the scene, or one that's worked out from it.
pub data Traced {
  value: Fraction,
  line_number: Int,
  digits: Int,  // of the number on that line
}

pub fn Traced.new(value: Fraction, line_number: Int) -> Traced {
  Traced { value, line_number, digits: value.digit_count() }
}

// The product is traced to this number's line, whatever the factor is.
pub fn Traced.scaled(self, factor: Fraction) -> Traced {
  claim if succeeds {
    result.value.equals(@value.top * factor.top, @value.bottom * factor.bottom)
  }

  value = @value.times(factor) catch TooManyDigits(_) { fail too_many_digits(@line_number) }
  Traced { ..self, value }
}

// The product is traced to the number with more digits, or to this one if they have as many.
pub fn Traced.times(self, other: Traced) -> Traced {
  claim if succeeds {
    result.value.equals(@value.top * other.value.top, @value.bottom * other.value.bottom)
  }

  if other.digits > @digits { other.scaled(@value) } else { @scaled(other.value) }
}

pub fn too_many_digits(line_number: Int) -> Mistake {
  Mistake { message: "a number has too many digits to keep exact", line_number }
}
