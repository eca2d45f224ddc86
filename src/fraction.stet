// Exact fractions. A cell can be a third of 10 km, and with floats an edge that lies just on a
// line of cells could snap to the next one.
import big { Integer }
import ./rational { Rational, equals_add_alike, equals_compare_alike }

// Always in lowest terms with a positive denominator, so equal numbers compare equal.
pub type Fraction { numerator: Integer, denominator: Integer }
  claim @denominator.value() > 0

pub spec fn Fraction.value(self) -> Rational {
  Rational { top: @numerator.value(), bottom: @denominator.value() }
}

fn reduced(numerator: Integer, denominator: Integer) -> Fraction {
  require not denominator.is_zero()
  claim result.value().top * denominator.value() == numerator.value() * result.value().bottom

  var divisor = numerator.magnitude.gcd(denominator.magnitude).to_integer()
  if denominator.negative { divisor = divisor.neg() }
  Fraction {
    numerator: exact_quotient(numerator, divisor),
    denominator: exact_quotient(denominator, divisor),
  }
}

// The library's gcd isn't proved, so this checks that it divides.
fn exact_quotient(dividend: Integer, divisor: Integer) -> Integer {
  claim result.value() * divisor.value() == dividend.value()

  division = dividend.div_rem_truncated(divisor) else panic("nothing is divided by zero")
  if not division.remainder.is_zero() { panic("a common divisor leaves no remainder") }
  division.quotient
}

fn quotient(dividend: Integer, divisor: Integer, rounding: Round) -> Integer {
  dividend.div_rounded(divisor, rounding) else panic("nothing is divided by zero")
}

fn power_of_ten(exponent: Size) -> Integer { Integer.from_int(10).pow(exponent) }

pub fn Fraction.new(numerator: Int, denominator: Int = 1) -> Fraction {
  require denominator != 0
  claim result.value().top * denominator == numerator * result.value().bottom

  reduced(Integer.from_int(numerator), Integer.from_int(denominator))
}

pub fn Fraction.whole(number: Integer) -> Fraction { reduced(number, Integer.from_int(1)) }

pub fn Fraction.plus(self, other: Fraction) -> Fraction {
  claim result.value().is_equal_to(@value().plus(other.value()))

  sum = @numerator.mul(other.denominator).add(other.numerator.mul(@denominator))
  reduced(sum, @denominator.mul(other.denominator))
}

pub fn Fraction.minus(self, other: Fraction) -> Fraction {
  claim result.value().is_equal_to(@value().plus(other.value().times(-1)))

  opposite = other.times(-1)
  difference = @plus(opposite)
  proof {
    equals_add_alike(opposite.value(), other.value().times(-1), @value())
  }

  difference
}

pub fn Fraction.times(self, factor: Int) -> Fraction {
  claim result.value().is_equal_to(@value().times(factor))

  reduced(@numerator.mul_int(factor), @denominator)
}

pub fn Fraction.scaled_by(self, factor: Fraction) -> Fraction {
  reduced(@numerator.mul(factor.numerator), @denominator.mul(factor.denominator))
}

pub fn Fraction.divided_by(self, divisor: Fraction) -> Fraction {
  require not divisor.numerator.is_zero()
  claim result.value().top * @value().bottom * divisor.value().top
    == @value().top * divisor.value().bottom * result.value().bottom

  reduced(@numerator.mul(divisor.denominator), @denominator.mul(divisor.numerator))
}

pub fn Fraction.is_zero(self) -> Bool {
  claim result == (@value().top == 0)

  @numerator.is_zero()
}

pub fn Fraction.is_below(self, other: Fraction) -> Bool {
  claim result == @value().is_below(other.value())

  @numerator.mul(other.denominator).compare(other.numerator.mul(@denominator)) < 0
}

// Returns none if the whole number doesn't fit in an Int.
pub fn Fraction.to_int(self, rounding: Round) -> Int? {
  claim if result is some(whole) {
    big.is_rounded_quotient(whole, @value().top, @value().bottom, rounding)
  }

  claim if @value().top.abs() <= @value().bottom * (1 << 62) { result is not none }

  quotient(@numerator, @denominator, rounding).to_int()
}

// Writes the number with at most this many decimal places.
pub fn Fraction.to_places(self, places: Size, rounding: Round) -> Text {
  units = quotient(@numerator.mul(power_of_ten(places)), @denominator, rounding)
  digits = units.magnitude.decimal().pad_start(places + 1, '0')
  var text = "{digits.first_bytes(digits.size - places)}.{digits.last_bytes(places)}"
  while text.ends_with("0") { _ = text.pop() }
  "{if units.negative { "-" } else { "" }}{text.trim_suffix(".")}"
}

// Returns the fewest decimal places at which a step of this size spans `units` in the last place.
pub fn Fraction.places_to_resolve(self, units: Int) -> Size {
  require @numerator.sign() > 0

  // A bit is worth a little over 0.30102 places, so the search starts just short of the answer.
  needed = @denominator.mul_int(units)
  missing_bits = needed.magnitude.bit_length() - @numerator.magnitude.bit_length() - 1
  var places: Size = max(missing_bits, 0) * 30_102 / 100_000
  while @numerator.mul(power_of_ten(places)).compare(needed) < 0 { places += 1 }

  places
}

// This is exact for any number that has a finite decimal form, as one that was read does.
pub Fraction is Shown {
  fn text(self) -> Text {
    @to_places(Size(@denominator.magnitude.bit_length()), :half_even)
  }
}

pub Fraction is FromText {
  misfit = "must be a number, such as -1500, 2.5 or 3e4"

  fn read(text: Str) -> Fraction? { parse(text) }
}

// No Fortran real has a larger exponent, and a huge one would take all the memory.
const max_exponent = 4932

// Reads a number as Fortran writes it, such as `27000`, `-.5`, `9000.`, `3e3` or `1.D+3`.
pub fn parse(text: Str) -> Fraction? {
  lowered = text.lower_ascii().replace("d", "e")
  (mantissa, exponent_text) = lowered.cut('e')
  exponent = if exponent_text is some(digits) { try digits.to_int() } else { 0 }
  if not (-max_exponent <= exponent <= max_exponent) { return none }

  (whole, after_point) = mantissa.cut('.')
  decimals = after_point else ""
  if not decimals.bytes.all(c => c.is_digit()) { return none }

  units = try Integer.parse_decimal("{whole}{decimals}")
  shift = exponent - decimals.size
  reduced(units.mul(power_of_ten(max(shift, 0))), power_of_ten(max(-shift, 0)))
}
