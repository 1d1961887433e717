// Recovers fractions from their residues modulo several primes. The longer a fraction is, the more
// primes it takes.
import big { Integer }
import ./modular
import ../numbers/ratio { divide_exactly, gcd }

// A fraction has to fit with this many bits to spare, above and below, so that few fit by chance.
const spare_bits = 12

// By the Chinese remainder theorem, a number is the sum of its residues times the `units`, modulo
// the primes' `product`. No numerator or denominator may be larger than `limit`.
pub type Recovery { product: Integer, units: List<Integer>, limit: Integer }

// Some fractions, as they're known modulo the primes. There's a list for each prime, with an item
// for each fraction.
pub type Residues = List<List<Int>>

pub data Fraction { top: Integer, bottom: Integer }

// The least common denominator of the fractions that have been recovered, and the last one's own.
pub type Denominator { pub readonly common: Integer, last: Integer }

pub fn Recovery.new(primes: [Int]) -> Recovery {
  var product = Integer.from_int(1)
  for prime in primes { product = product.mul_int(prime) }
  units = primes.map(prime => {
    others = divide_exactly(product, Integer.from_int(prime))
    times = modular.inverse(modular.of_integer(others, prime), prime)
    others.mul_int(times else panic("the primes differ"))
  })

  Recovery { product, units, limit: product.magnitude.sqrt().shr(spare_bits).to_integer() }
}

// This is none if there are too few primes.
pub fn Recovery.fractions(self, residues: Residues, edit shared: Denominator) -> List<Fraction>? {
  one = Integer.from_int(1)
  var found = List<Fraction>()
  for at in 0..residues[0].size {
    var value = Integer.from_int(0)
    for position, unit in @units {
      if residues[position][at] != 0 { value = value.add(unit.mul_int(residues[position][at])) }
    }

    // Most of the fractions share a denominator, and it's much quicker to try that first.
    own = @fraction(value, shared.last) else try @fraction(value, one)
    shared.include(own.bottom)
    found.push(own)
  }

  found
}

// The fraction with this residue, and a multiple of `factor` for its denominator. This is Euclid's
// algorithm, stopped at the first remainder that's small enough to be the numerator.
fn Recovery.fraction(self, value: Integer, factor: Integer) -> Fraction? {
  var rest = @product, top = divided(value.mul(factor), @product).remainder
  var earlier = Integer.from_int(0), bottom = factor
  while top.compare(@limit) > 0 {
    division = divided(rest, top)
    (rest, top) = (top, division.remainder)
    (earlier, bottom) = (bottom, earlier.sub(division.quotient.mul(bottom)))
    if bottom.magnitude.compare(@limit.magnitude) > 0 { return none }
  }

  if bottom.sign() > 0 {
    Fraction { top, bottom }
  } else {
    Fraction { top: top.neg(), bottom: bottom.neg() }
  }
}

fn divided(value: Integer, divisor: Integer) -> big.Division {
  value.div_rem_floor(divisor) else panic("the divisor is zero")
}

pub fn Denominator.new() -> Denominator {
  Denominator { common: Integer.from_int(1), last: Integer.from_int(1) }
}

fn Denominator.include(edit self, bottom: Integer) {
  if bottom == @last { return }
  @last = bottom
  @common = @common.mul(divide_exactly(bottom, gcd(@common, bottom)))
}

// The numerator that one of the fractions has over the common denominator.
pub fn Denominator.numerator_of(self, own: Fraction) -> Integer {
  if own.bottom == @common or own.top.is_zero() { return own.top }
  own.top.mul(divide_exactly(@common, own.bottom))
}
