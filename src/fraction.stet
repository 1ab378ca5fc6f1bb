// Exact fractions of any size. Every cost is one of these until the final balances are rounded.
import big { Integer }

// Arithmetic keeps a fraction in its lowest terms.
pub type Fraction { pub readonly numerator: Integer, pub readonly denominator: Integer }
  claim @denominator.value() > 0

pub fn Fraction.whole(n: Int) -> Fraction {
  Fraction { numerator: Integer.from_int(n), denominator: Integer.from_int(1) }
}

pub fn Fraction.add(self, other: Fraction) -> Fraction {
  lowest_terms(
    @numerator.mul(other.denominator).add(other.numerator.mul(@denominator)),
    @denominator.mul(other.denominator),
  )
}

// Returns this fraction times `part / whole`.
pub fn Fraction.portion(self, part: Int, whole: Int) -> Fraction {
  require whole > 0

  lowest_terms(@numerator.mul_int(part), @denominator.mul_int(whole))
}

// Returns the numerator that this fraction has over a multiple of its own denominator.
pub fn Fraction.numerator_over(self, common: Integer) -> Integer {
  claim result.value() * @denominator.value() == @numerator.value() * common.value()
  claim result.value() == @over(common.value())

  divide_exactly(@numerator.mul(common), @denominator)
}

pub spec fn Fraction.over(self, common: Int) -> Int {
  (@numerator.value() * common).floor_div(@denominator.value())
}

// Returns the least common multiple of `common` and this fraction's denominator.
pub fn Fraction.widen(self, common: Integer) -> Integer {
  proved require common.value() > 0
  claim result.value() > 0

  common.mul(lowest_terms(common, @denominator).denominator)
}

fn lowest_terms(numerator: Integer, denominator: Integer) -> Fraction {
  proved require denominator.value() > 0
  claim result.numerator.value() * denominator.value()
    == numerator.value() * result.denominator.value()

  divisor = numerator.magnitude.gcd(denominator.magnitude).to_integer()
  Fraction {
    numerator: divide_exactly(numerator, divisor),
    denominator: divide_exactly(denominator, divisor),
  }
}

fn divide_exactly(dividend: Integer, divisor: Integer) -> Integer {
  claim result.value() * divisor.value() == dividend.value() and divisor.value() != 0

  division = dividend.div_rem_floor(divisor) else panic("the divisor isn't zero")
  if not division.remainder.is_zero() { panic("the division leaves no remainder") }
  division.quotient
}
