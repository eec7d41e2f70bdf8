// The exact decimals that a formula is made of, and exact arithmetic on them.
import big { Integer }

// A count of decimal places, as for a Decimal.
pub type Places = Int where 0 <= it <= 18

// The decimal that is `digits` divided by 10 to the power `places`.
pub data Number { digits: Int, places: Places = 0 }

pub Number is Shown {
  fn text(self) -> Text { @scaled_text(0) }
}

// Prints a number of smallest units in whole units, with at least `unit_places` places.
pub fn Number.scaled_text(self, unit_places: Places) -> Text {
  places = @places + unit_places
  digits = "{@digits}".trim_prefix("-").pad_start(places + 1, '0')
  point = digits.size - places
  sign = if @digits < 0 { "-" } else { "" }
  if places == 0 { "{sign}{digits}" } else { "{sign}{digits[..point]}.{digits[point..]}" }
}

const powers_of_ten = List.filled_by(19, exponent => 10.pow(exponent))

pub fn Number.denominator(self) -> Int {
  claim result == 10.power(@places)

  powers_of_ten[@places]
}

pub fn Number.to_float(self) -> F64 { F64(@digits) / F64(@denominator()) }

// A product of many factors outgrows any fixed width, so these are big integers.
pub data Fraction { numerator: Integer, denominator: Integer }

pub fn Fraction.of(number: Number) -> Fraction {
  Fraction {
    numerator: Integer.from_int(number.digits),
    denominator: Integer.from_int(number.denominator()),
  }
}

pub fn Fraction.plus(self, number: Number) -> Fraction {
  Fraction {
    numerator: @numerator.mul_int(number.denominator()).add(@denominator.mul_int(number.digits)),
    denominator: @denominator.mul_int(number.denominator()),
  }
}

pub fn Fraction.times(self, number: Number) -> Fraction {
  Fraction {
    numerator: @numerator.mul_int(number.digits),
    denominator: @denominator.mul_int(number.denominator()),
  }
}

pub fn Fraction.minus(self, number: Number) -> Fraction {
  Fraction {
    numerator: @numerator.mul_int(number.denominator()).sub(@denominator.mul_int(number.digits)),
    denominator: @denominator.mul_int(number.denominator()),
  }
}

pub fn Fraction.over(self, number: Number) -> Fraction {
  Fraction {
    numerator: @numerator.mul_int(number.denominator()),
    denominator: @denominator.mul_int(number.digits),
  }
}

// Returns the same value with the fewest places. If no Number is equal to it, it's cut off after as
// many places as fit. It's none if the value is too large, or its denominator is 0.
pub fn Fraction.to_number(self) -> Number? {
  var closest: Number? = none
  for places in 0..=18 {
    division = try @numerator.mul_int(powers_of_ten[places]).div_rem_truncated(@denominator)
    closest = Number { digits: division.quotient.to_int() else break, places }
    if division.remainder.is_zero() { break }
  }

  closest
}
