// Exact fractions of any size. Every cost is one of these until the final balances are rounded.
import big { Integer }

// Arithmetic keeps a fraction in its lowest terms.
pub type Fraction { pub readonly numerator: Integer, pub readonly denominator: Integer }
  claim @denominator.value() > 0

// Schoolbook fractions, which are never reduced. Claims use them to say what a Fraction is worth.
pub spec data Ratio { top: Int, bottom: Int }

pub spec fn Ratio.plus(self, other: Ratio) -> Ratio {
  Ratio { top: @top * other.bottom + other.top * @bottom, bottom: @bottom * other.bottom }
}

pub spec fn Ratio.times(self, part: Int, whole: Int) -> Ratio {
  Ratio { top: @top * part, bottom: @bottom * whole }
}

pub spec fn Fraction.ratio(self) -> Ratio {
  Ratio { top: @numerator.value(), bottom: @denominator.value() }
}

pub spec fn Fraction.is_worth(self, ratio: Ratio) -> Bool {
  ratio.bottom > 0 and @numerator.value() * ratio.bottom == ratio.top * @denominator.value()
}

pub spec fn Fraction.is_positive(self) -> Bool { @numerator.value() > 0 }

pub fn Fraction.whole(n: Int) -> Fraction {
  claim result.ratio() == Ratio { top: n, bottom: 1 }

  Fraction { numerator: Integer.from_int(n), denominator: Integer.from_int(1) }
}

pub fn Fraction.add(self, other: Fraction) -> Fraction {
  claim result.is_worth(@ratio().plus(other.ratio()))

  lowest_terms(
    @numerator.mul(other.denominator).add(other.numerator.mul(@denominator)),
    @denominator.mul(other.denominator),
  )
}

// Returns this fraction times `part / whole`.
pub fn Fraction.portion(self, part: Int, whole: Int) -> Fraction {
  require whole > 0
  claim result.is_worth(@ratio().times(part, whole))
  claim if @is_positive() and part > 0 { result.is_positive() }

  lowest_terms(@numerator.mul_int(part), @denominator.mul_int(whole))
}

// The same as `portion`, for numbers of any size.
pub fn Fraction.big_portion(self, part: Integer, whole: Integer) -> Fraction {
  proved require whole.value() > 0
  claim result.is_worth(@ratio().times(part.value(), whole.value()))

  lowest_terms(@numerator.mul(part), @denominator.mul(whole))
}

// Returns the numerator that this fraction has over a multiple of its own denominator.
pub fn Fraction.numerator_over(self, common: Integer) -> Integer {
  claim result.value() * @denominator.value() == @numerator.value() * common.value()
  claim result.value() == @over(common.value())

  divide_exactly(@numerator.mul(common), @denominator)
}

pub spec fn Fraction.over(self, common: Int) -> Int {
  (@numerator.value() * common).floor_div(@denominator.value())
}

pub spec fn Fraction.is_exact_over(self, common: Int) -> Bool {
  @over(common) * @denominator.value() == @numerator.value() * common
}

// Returns the least common multiple of `common` and this fraction's denominator.
pub fn Fraction.widen(self, common: Integer) -> Integer {
  proved require common.value() > 0
  claim result.value() > 0

  common.mul(lowest_terms(common, @denominator).denominator)
}

fn lowest_terms(numerator: Integer, denominator: Integer) -> Fraction {
  proved require denominator.value() > 0
  claim result.numerator.value() * denominator.value()
    == numerator.value() * result.denominator.value()

  divisor = numerator.magnitude.gcd(denominator.magnitude).to_integer()
  Fraction {
    numerator: divide_exactly(numerator, divisor),
    denominator: divide_exactly(denominator, divisor),
  }
}

fn divide_exactly(dividend: Integer, divisor: Integer) -> Integer {
  claim result.value() * divisor.value() == dividend.value() and divisor.value() != 0

  division = dividend.div_rem_floor(divisor) else panic("the divisor isn't zero")
  if not division.remainder.is_zero() { panic("the division leaves no remainder") }
  division.quotient
}

// Reducing the terms of a sum doesn't change what it's worth.
pub proof fn worth_of_sum(sum: Fraction, a: Fraction, b: Fraction, worth_a: Ratio, worth_b: Ratio) {
  require sum.is_worth(a.ratio().plus(b.ratio())) and a.is_worth(worth_a) and b.is_worth(worth_b)
  claim sum.is_worth(worth_a.plus(worth_b))
}

// Nor does reducing a fraction before a portion of it is taken.
pub proof fn worth_of_portion(portion: Fraction, a: Fraction, worth: Ratio, part: Int, whole: Int) {
  require portion.is_worth(a.ratio().times(part, whole)) and a.is_worth(worth)
  claim portion.is_worth(worth.times(part, whole))
}
