// Exact rates, for the rules that have an exact edge. In floats, 10% and 20% add up to over 30%.

// It's never reduced. With a version's million verdicts, there's room for six rates in one formula.
pub data Fraction { numerator: i128, denominator: i128 = 1 } where denominator > 0

pub const zero = Fraction { numerator: 0 }

pub fn Fraction.plus(self, other: Fraction) -> Fraction {
  Fraction {
    numerator: @numerator * other.denominator + other.numerator * @denominator,
    denominator: @denominator * other.denominator,
  }
}

pub fn Fraction.minus(self, other: Fraction) -> Fraction {
  @plus(Fraction { ..other, numerator: -other.numerator })
}

pub fn Fraction.is_under(self, other: Fraction) -> Bool {
  @numerator * other.denominator < other.numerator * @denominator
}

pub fn Fraction.at_least(self, other: Fraction) -> Fraction {
  claim every rate: Fraction {
    rate.exceeds(result) == (rate.exceeds(self) and rate.exceeds(other))
  }

  if @is_under(other) { other } else { self }
}

pub fn Fraction.to_float(self) -> F64 { F64(@numerator) / F64(@denominator) }

pub spec fn Fraction.exceeds(self, other: Fraction) -> Bool {
  @numerator * other.denominator > other.numerator * @denominator
}
