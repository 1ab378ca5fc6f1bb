// Amounts of money, as the guide types them and as the report prints them.
import big { Integer }
import ./fraction { Fraction }

pub type Currency = Text where it.size == 3 and it.bytes.all(letter => letter is 'A'..='Z')

pub const euro: Currency = "EUR"

// An amount in hundredths of its currency, or in thousandths for the dinars that have them.
pub type Units = Int where it > 0

pub data Money { units: Units, currency: Currency }

pub Money is Shown {
  fn text(self) -> Text { format_amount(@units, @currency) }
}

// Allowing no more decimals than a currency has keeps a Dutch "1.200" from being read as 1.20.
pub table decimals(currency: Str) -> Size {
  "BHD" or "IQD" or "JOD" or "KWD" or "LYD" or "OMR" or "TND" => 3
  else => 2
}

// Reads digits with an optional decimal point or comma. Returns none for anything else, for zero,
// and for more than an Int holds.
pub fn parse_units(text: Str, currency: Currency) -> Units? {
  places = decimals(currency)
  (whole, after_mark) = text.cut(if text.has(',') { ',' } else { '.' })
  part = after_mark else "0"
  if whole.is_empty() or part.is_empty() or part.size > places { return none }
  digits = "{whole}{part.pad_end(places, '0')}"
  Units.of(try digits.parse_digits(10))
}

pub fn format_amount(units: Int, currency: Currency) -> Text {
  "{with_point(Integer.from_int(units), decimals(currency))} {currency}"
}

pub fn format_euros(cents: Int) -> Text { with_point(Integer.from_int(cents), 2) }

// Prints `numerator / denominator` cents as euros, to the nearest hundredth of a cent.
pub fn format_exact(numerator: Integer, denominator: Integer) -> Text {
  nearest = numerator.mul_int(100).div_rounded(denominator, :half_even)
    else panic("a denominator isn't zero")
  with_point(nearest, 4)
}

pub fn format_cost(cents: Fraction) -> Text { format_exact(cents.numerator, cents.denominator) }

// Prints a part of a whole to the nearest hundredth of a percent.
pub fn format_percent(part: Fraction) -> Text {
  nearest = part.numerator.mul_int(10_000).div_rounded(part.denominator, :half_even)
    else panic("a denominator isn't zero")
  "{with_point(nearest, 2)}%"
}

fn with_point(number: Integer, places: Size) -> Text {
  digits = number.magnitude.decimal().pad_start(places + 1, '0')
  point = digits.size - places
  sign = if number.negative { "-" } else { "" }
  "{sign}{digits[..point]}.{digits[point..]}"
}
