// Exact fractions of any size, so that 0.1 + 0.2 is 0.3.
import big { Integer }
import decimal

// These are beyond anything that a statistics package prints, and keep a typo such as 1e999999999
// from filling the memory.
const max_digits = 60
const max_exponent = 330

// Always in lowest terms, so == compares values.
pub type Ratio { pub readonly numerator: Integer, pub readonly denominator: Integer }
  claim @denominator.value() > 0

// The fraction has the value top / bottom. They're compared by multiplying across.
pub spec fn Ratio.is_worth(self, top: Int, bottom: Int) -> Bool {
  bottom != 0 and @top() * bottom == top * @bottom()
}

pub spec fn Ratio.top(self) -> Int { @numerator.value() }

pub spec fn Ratio.bottom(self) -> Int { @denominator.value() }

pub fn Ratio.whole(number: Int) -> Ratio {
  claim result.top() == number and result.bottom() == 1

  Ratio { numerator: Integer.from_int(number), denominator: Integer.from_int(1) }
}

pub fn Ratio.new(numerator: Integer, denominator: Integer) -> Ratio {
  claim result.is_worth(numerator.value(), denominator.value())

  common = gcd(numerator, denominator).mul_int(denominator.sign())
  lowest = divide_exactly(denominator, common)
  if lowest.sign() <= 0 { panic("a fraction's denominator can't be zero") }
  Ratio { numerator: divide_exactly(numerator, common), denominator: lowest }
}

// Reads a number such as -12.50 or 1e-3.
pub fn Ratio.read(text: Str) -> Ratio? {
  written = try decimal.split(text)
  scale = written.scale()
  if scale.abs() > max_exponent { return none }
  digits = try Integer.parse_decimal(written.digits(), max_digits: max_digits)
  signed = if written.is_negative { digits.neg() } else { digits }
  Ratio(signed.mul(power_of_ten(max(scale, 0))), power_of_ten(max(-scale, 0)))
}

pub fn Ratio.is_zero(self) -> Bool { @numerator.is_zero() }

pub fn Ratio.sign(self) -> Int { @numerator.sign() }

pub fn Ratio.negated(self) -> Ratio {
  claim result.is_worth(-@top(), @bottom())

  Ratio { ..self, numerator: @numerator.neg() }
}

pub fn Ratio.plus(self, other: Ratio) -> Ratio {
  claim result.is_worth(
    @top() * other.bottom() + other.top() * @bottom(),
    @bottom() * other.bottom(),
  )

  Ratio(
    @numerator.mul(other.denominator).add(other.numerator.mul(@denominator)),
    @denominator.mul(other.denominator),
  )
}

pub fn Ratio.times(self, other: Ratio) -> Ratio {
  claim result.is_worth(@top() * other.top(), @bottom() * other.bottom())

  Ratio(@numerator.mul(other.numerator), @denominator.mul(other.denominator))
}

pub fn Ratio.inverse(self) -> Ratio? {
  claim if result is some(flipped) { flipped.is_worth(@bottom(), @top()) } else { @top() == 0 }

  if @is_zero() { none } else { Ratio(@denominator, @numerator) }
}

pub fn Ratio.power(self, exponent: Size) -> Ratio {
  Ratio(@numerator.pow(exponent), @denominator.pow(exponent))
}

pub fn Ratio.bit_length(self) -> Int {
  max(@numerator.magnitude.bit_length(), @denominator.magnitude.bit_length())
}

pub fn Ratio.to_float(self) -> F64? { @numerator.divide_to_float(@denominator) }

// A decimal where that's exact, and otherwise a fraction such as 1/3.
pub fn Ratio.exact_text(self) -> Text {
  // A denominator that's made of twos and fives has fewer of either than it has bits.
  places = @denominator.magnitude.bit_length()
  scale = power_of_ten(places)
  if gcd(scale, @denominator) != @denominator { return "{@numerator}/{@denominator}" }

  units = divide_exactly(@numerator.abs().mul(scale), @denominator)
  digits = units.decimal().pad_start(places + 1, fill: '0')
  point = digits.size - places
  sign = if @sign() < 0 { "-" } else { "" }
  "{sign}{digits[..point]}.{digits[point..]}".without_trailing_zeros()
}

pub fn gcd(a: Integer, b: Integer) -> Integer { a.magnitude.gcd(b.magnitude).to_integer() }

pub fn divide_exactly(multiple: Integer, divisor: Integer) -> Integer {
  claim result.value() * divisor.value() == multiple.value()

  division = multiple.div_rem_truncated(divisor) else panic("the divisor is zero")
  if not division.remainder.is_zero() { panic("the division leaves a remainder") }
  division.quotient
}

fn power_of_ten(exponent: Size) -> Integer { Integer.from_int(10).pow(exponent) }
