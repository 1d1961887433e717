// A value in a column. It stays exact for as long as it can, and remembers if it has been rounded,
// since a rounded value can't be part of an exact combination.
import ./ratio { Ratio }

// A longer fraction is rounded, so that a tower of powers can't hang the page.
const max_bits = 1200

// The most characters of an exact number that are shown where there's little room.
const short_size = 12

pub type Number = exact(Ratio) | rounded(F64)

pub fn whole(value: Int) -> Number { :exact(Ratio.whole(value)) }

// There's no Number for an infinity or a NaN, such as the logarithm of zero.
pub fn from_float(value: F64) -> Number? {
  if value.is_finite() { Number.rounded(value) } else { none }
}

// Every Number also fits a float, as it would have to for a statistics package.
pub fn from_ratio(value: Ratio) -> Number? {
  claim if result is some(:exact(kept)) { kept == value }

  if value.bit_length() < 1000 { return Number.exact(value) }
  nearest = try value.to_float()
  if value.bit_length() <= max_bits { Number.exact(value) } else { Number.rounded(nearest) }
}

pub fn read(text: Str) -> Number? { from_ratio(try Ratio.read(text)) }

pub fn Number.to_float(self) -> F64 {
  match self {
    :exact(value) => value.to_float() else panic("every Number fits a float")
    :rounded(value) => value
  }
}

pub fn Number.is_exactly(self, value: Int) -> Bool {
  self is :exact(own) and own.numerator.to_int() == value and own.denominator.to_int() == 1
}

pub spec fn Number.is_zero(self) -> Bool { self is :exact(own) and own.top() == 0 }

pub fn Number.is_less_than(self, other: Number) -> Bool {
  if self is :exact(a) and other is :exact(b) {
    return a.numerator.mul(b.denominator).compare(b.numerator.mul(a.denominator)) < 0
  }

  @to_float() < other.to_float()
}

pub fn Number.is_negative(self) -> Bool { @is_less_than(whole(0)) }

pub fn Number.negated(self) -> Number {
  match self {
    :exact(value) => :exact(value.negated())
    :rounded(value) => :rounded(-value)
  }
}

pub fn Number.abs(self) -> Number {
  if @is_negative() { @negated() } else { self }
}

pub fn Number.plus(self, other: Number) -> Number? {
  claim if result is some(:exact(sum)) {
    self is :exact(a)
      and other is :exact(b)
      and sum.is_worth(a.top() * b.bottom() + b.top() * a.bottom(), a.bottom() * b.bottom())
  }

  if self is :exact(a) and other is :exact(b) { return from_ratio(a.plus(b)) }
  from_float(@to_float() + other.to_float())
}

pub fn Number.times(self, other: Number) -> Number? {
  claim if result is some(:exact(product)) {
    if self is :exact(a) and other is :exact(b) {
      product.is_worth(a.top() * b.top(), a.bottom() * b.bottom())
    } else {
      product.top() == 0 and (@is_zero() or other.is_zero())
    }
  }

  // Zero times a rounded number is still exactly zero.
  if @is_exactly(0) or other.is_exactly(1) { return self }
  if @is_exactly(1) or other.is_exactly(0) { return other }
  if self is :exact(a) and other is :exact(b) { return from_ratio(a.times(b)) }
  from_float(@to_float() * other.to_float())
}

pub fn Number.inverse(self) -> Number? {
  claim if result is some(:exact(flipped)) {
    self is :exact(own) and flipped.is_worth(own.bottom(), own.top())
  }

  match self {
    :exact(value) => from_ratio(try value.inverse())
    :rounded(value) => from_float(1.0 / value)
  }
}

pub fn Number.power(self, exponent: Number) -> Number? {
  count = exponent.to_float().to_int_clamped(-max_bits, max_bits)
  is_whole = exponent.is_exactly(count)
  if self is :exact(base) and is_whole and count.abs() * base.bit_length() <= max_bits {
    raised = base.power(count.abs())
    return from_ratio(if count < 0 { try raised.inverse() } else { raised })
  }

  from_float(@to_float().pow(exponent.to_float()))
}

// Every digit of an exact number.
pub fn Number.full_text(self) -> Text {
  match self {
    :exact(value) => value.exact_text()
    :rounded(value) => "≈{rough_text(value)}"
  }
}

// The number in a few characters, after a ≈ if that isn't all of it.
pub fn Number.short_text(self) -> Text {
  full = @full_text()
  if full.size <= short_size { full } else { "≈{rough_text(@to_float())}" }
}

// About four significant digits.
pub fn rough_text(value: F64) -> Text {
  if value == 0.0 { return "0" }
  magnitude = value.abs().log10().floor().to_int_clamped(-307, 308)
  if -6 <= magnitude < 12 {
    return value.to_fixed(max(3 - magnitude, 0)).without_trailing_zeros()
  }

  leading = value / F64(10).pow(F64(magnitude))
  "{leading.to_fixed(3).without_trailing_zeros()}e{magnitude}"
}
