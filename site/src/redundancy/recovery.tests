import ./modular { Primes }
import ../numbers/ratio { Ratio }

type Power = Int where 1 <= it <= 4

test "fractions come back from enough primes" (drawn: List<(i32, u16, Power)>) {
  meant = drawn.first_items(6).map(
    ((top, bottom, power)) => Ratio(Integer.from_int(top), Integer.from_int(Int(bottom) + 1))
      .power(power)
  )
  bits = meant.map(own => own.bit_length()).max() else 0

  var primes = Primes(), used = List<Int>(), residues = List<List<Int>>()
  while used.size < 13 {
    prime = primes.next()
    used.push(prime)
    residues.push(meant.filter_map(own => modular.quotient(own.numerator, own.denominator, prime)))

    // Each prime has 26 bits, for a numerator and a denominator to share.
    if bits + spare_bits < 13 * used.size {
      var shared = Denominator()
      found = Recovery(used).fractions(residues, edit shared) else panic("there were enough primes")
      expect found.map(own => Ratio(shared.numerator_of(own), shared.common)) == meant
    }
  }
}
