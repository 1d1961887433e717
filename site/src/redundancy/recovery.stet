// Recovers fractions from their residues modulo several primes. The longer a fraction is, the more
// primes it takes.
import big { Integer }
import ./modular
import ../numbers/ratio { divide_exactly, gcd }

// A fraction has to fit with this many bits to spare, above and below, so that few fit by chance.
const spare_bits = 12

// By the Chinese remainder theorem, a number is the sum of its residues times the `units`, modulo
// the primes' `product`. No numerator or denominator may be larger than `limit`.
pub type Recovery { product: Integer, units: List<Integer>, limit: Integer }

// Fractions with their least common denominator.
pub data Fractions { numerators: List<Integer>, divisor: Integer }

data Fraction { top: Integer, bottom: Integer }

pub fn Recovery.new(primes: [Int]) -> Recovery {
  var product = Integer.from_int(1)
  for prime in primes { product = product.mul_int(prime) }
  units = primes.map(prime => {
    others = divide_exactly(product, Integer.from_int(prime))
    times = modular.inverse(modular.of_integer(others, prime), prime)
    others.mul_int(times else panic("the primes differ"))
  })

  Recovery { product, units, limit: product.magnitude.sqrt().shr(spare_bits).to_integer() }
}

// `residues` has a list for each prime, with an item for each fraction. This is none if there are
// too few primes.
pub fn Recovery.fractions(self, residues: [List<Int>]) -> Fractions? {
  one = Integer.from_int(1)
  var found = List<Fraction>(), divisor = copy one, likely = copy one
  for at in 0..residues[0].size {
    var value = Integer.from_int(0)
    for position, unit in @units {
      if residues[position][at] != 0 { value = value.add(unit.mul_int(residues[position][at])) }
    }

    // Most of the fractions share a denominator, and it's much quicker to try that first.
    own = @fraction(value, likely) else try @fraction(value, one)
    if own.bottom != likely {
      likely = own.bottom
      divisor = divisor.mul(divide_exactly(likely, gcd(divisor, likely)))
    }

    found.push(own)
  }

  Fractions {
    numerators: found.map(own => if own.bottom == divisor or own.top.is_zero() {
      own.top
    } else {
      own.top.mul(divide_exactly(divisor, own.bottom))
    }),
    divisor,
  }
}

// The fraction with this residue, and a multiple of `factor` for its denominator. This is Euclid's
// algorithm, stopped at the first remainder that's small enough to be the numerator.
fn Recovery.fraction(self, value: Integer, factor: Integer) -> Fraction? {
  var rest = @product, top = divided(value.mul(factor), @product).remainder
  var earlier = Integer.from_int(0), bottom = factor
  while top.compare(@limit) > 0 {
    division = divided(rest, top)
    (rest, top) = (top, division.remainder)
    (earlier, bottom) = (bottom, earlier.sub(division.quotient.mul(bottom)))
    if bottom.magnitude.compare(@limit.magnitude) > 0 { return none }
  }

  if bottom.sign() > 0 {
    Fraction { top, bottom }
  } else {
    Fraction { top: top.neg(), bottom: bottom.neg() }
  }
}

fn divided(value: Integer, divisor: Integer) -> big.Division {
  value.div_rem_floor(divisor) else panic("the divisor is zero")
}
