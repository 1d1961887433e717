// Shows that two expressions are equal, as log(6) − log(4) and log(3) − log(2) are, by multiplying
// both out into one form. Every step is exact, but no such method can see every equality.
import big { Integer }
import ./expression { Expression }
import ./ratio { Ratio, divide_exactly, gcd }
import ../formula/syntax { Function }

// It gives up beyond these, so that a tower of powers can't hang the page.
const max_terms = 200
const max_bits = 2400
const max_repeats = 8

// It also gives up on a value that only exists by rounding, as 1 / (log(6) − log(2) − log(3)) may.
type GaveUp {}

// What a product is made of. `number` is always above 1, and is kept only for its roots.
type Atom = number(Integer) | e | log_of(Integer) | log(Sum) | abs(Sum) | power(Sum, Sum)

// Positions in `atoms`, in order, each with an exponent that isn't 0. Only a number and e, which
// are positive, have exponents that aren't whole.
type Product = List<(Int, Ratio)>

// Each product has a coefficient that isn't 0.
type Sum = Map<Product, Ratio>

// No two numbers of `base` have a common factor, so they do the job of primes, and are far quicker
// to find.
type Algebra { base: List<Integer>, atoms: List<Atom> = [] }

pub fn are_equal(left: Expression, right: Expression) -> Bool {
  if left == right { return true }
  var algebra = Algebra {
    base: base_for([2, 5].map(Integer.from_int) + numbers_in(left) + numbers_in(right)),
  }

  (algebra.expand(left) == algebra.expand(right)) catch _ { false }
}

fn numbers_in(value: Expression) -> List<Integer> {
  match value {
    :exact(own) => [own.numerator.abs(), own.denominator]
    :call(:log1p, :exact(own)) => numbers_in(:exact(own.plus(Ratio.whole(1))))
    :negative(inner) | :call(_, inner) => numbers_in(inner)
    :binary(_, left, right) => numbers_in(left) + numbers_in(right)
  }
}

// Each number above 1 is a product of those that are returned, and none of those is a square.
fn base_for(take numbers: List<Integer>) -> List<Integer> {
  var base = List<Integer>()
  while numbers.pop() is some(number) {
    if number.magnitude.bit_length() <= 1 { continue }
    root = number.magnitude.sqrt().to_integer()
    if root.mul(root) == number {
      numbers.push(root)
    } else if base.find_where(other => gcd(other, number).to_int() != 1) is some(at) {
      other = base.swap_remove(at)
      common = gcd(other, number)
      numbers += [common, divide_exactly(other, common), divide_exactly(number, common)]
    } else {
      base.push(number)
    }
  }

  base
}

fn Algebra.expand(edit self, value: Expression) -> Sum fails GaveUp {
  match value {
    :exact(own) => constant(own)
    :negative(inner) => negated(@expand(inner))
    :call(function, argument) => @call(function, @expand(argument))
    :binary(operator, left, right) => {
      (a, b) = (@expand(left), @expand(right))
      match operator {
        :plus => plus(a, b)
        :minus => plus(a, negated(b))
        :star => @times(a, b)
        :slash => @times(a, @inverse(b))
        :power => @power(a, b)
        else => panic("{operator.symbol} is never rounded")
      }
    }
  }
}

fn Algebra.call(edit self, function: Function, argument: Sum) -> Sum {
  match function {
    :as_is | :factor | :as_factor | :categorical => argument
    :abs if argument.is_empty() or @factors(argument) is not none => argument
    :abs => @atom(:abs(if @atoms.has(:abs(argument)) { argument } else { negated(argument) }))
    :log => @log(argument)
    :log2 => @times(@log(argument), @inverse(@log(whole(2))))
    :log10 => @times(@log(argument), @inverse(@log(whole(10))))
    :log1p => @log(plus(argument, whole(1)))
    :sqrt => @power(argument, @inverse(whole(2)))
    :exp => @power(@atom(:e), argument)
  }
}

fn Algebra.log(edit self, argument: Sum) -> Sum {
  if argument.is_empty() { fail GaveUp {} }
  factors = @factors(argument) else return @atom(:log(argument))
  var total = Sum()
  for (id, exponent) in factors {
    own = match copy @atoms[id] {
      // With log(10) as an atom in place of log(5), log10(100) cancels down to 2.
      :number(number) if number.to_int() == 5 =>
        plus(@atom(:log_of(number.mul_int(2))), negated(@log(whole(2))))
      :number(number) => @atom(:log_of(number))
      else => whole(1)
    }

    total = plus(total, @times(constant(exponent), own))
  }

  total
}

fn Algebra.power(edit self, base: Sum, exponent: Sum) -> Sum {
  if exponent.is_empty() or base == whole(1) { return whole(1) }
  if exponent.size == 1 and exponent.get([]) is some(amount) {
    if base.is_empty() and amount.sign() > 0 { return base }
    if @factors(base) is some(factors) {
      return @term(Ratio.whole(1), factors.map(((id, own)) => (id, own.times(amount))))
    }

    if amount.denominator.to_int() == 1
        and amount.numerator.to_int() is some(count)
        and -max_repeats <= count <= max_repeats {
      factor = if count < 0 { @inverse(base) } else { base }
      var product = whole(1)
      for _ in 0..count.abs() { product = @times(product, factor) }
      return product
    }
  }

  @atom(:power(base, exponent))
}

fn Algebra.inverse(edit self, sum: Sum) -> Sum {
  if sum.is_empty() { fail GaveUp {} }
  if sum.size > 1 { return @atom(:power(sum, whole(-1))) }
  coefficient = sum.value_at(0).inverse() else panic("no coefficient is 0")
  @term(coefficient, sum.key_at(0).map(((id, exponent)) => (id, exponent.negated())))
}

fn Algebra.times(self, left: Sum, right: Sum) -> Sum {
  if left.size * right.size > max_terms { fail GaveUp {} }
  var total = Sum()
  for first, a in left {
    for second, b in right { total = plus(total, @term(a.times(b), copy first + second)) }
  }

  total
}

// Gathers each atom's exponents, and moves a number's whole powers into the coefficient.
fn Algebra.term(self, take coefficient: Ratio, powers: [(Int, Ratio)]) -> Sum {
  var exponents = Map<Int, Ratio>(), product = Product()
  for (id, exponent) in powers {
    exponents[id] = exponent.plus(exponents.get(id) else Ratio.whole(0))
  }

  for id in exponents.keys().sorted() {
    var rest = exponents[id]
    if @atoms[id] is :number(number) {
      count = rest.numerator.div_rem_floor(rest.denominator)?.quotient.to_int() else fail GaveUp {}
      most = max_bits / number.magnitude.bit_length()
      if not (-most <= count <= most) { fail GaveUp {} }
      coefficient = coefficient.times(Ratio(number.pow(max(count, 0)), number.pow(max(-count, 0))))
      rest = rest.plus(Ratio.whole(-count))
    }

    if not rest.is_zero() { product.push((id, rest)) }
  }

  if coefficient.bit_length() > max_bits { fail GaveUp {} }
  Map.of([coefficient], own => (product, own))
}

// Writes the sum as powers of numbers and of e, if it's a positive product of those.
fn Algebra.factors(edit self, sum: Sum) -> List<(Int, Ratio)>? {
  if sum.size != 1 or sum.value_at(0).sign() < 0 { return none }
  var powers: Product = sum.key_at(0)
  if not powers.all(((id, _)) => @atoms[id] is :number(_) | :e) { return none }
  for (number, sign) in [(sum.value_at(0).numerator, 1), (sum.value_at(0).denominator, -1)] {
    for factor in split(number, @base) { powers.push((@id_of(:number(factor)), Ratio.whole(sign))) }
  }

  powers
}

// Factors above 1 whose product is the number. The last is whatever the base leaves of it.
fn split(take number: Integer, base: [Integer]) -> List<Integer> {
  var factors = List<Integer>()
  for factor in base {
    while number.div_rem_floor(factor) is some(division) and division.remainder.is_zero() {
      factors.push(factor)
      number = division.quotient
    }
  }

  if number.to_int() != 1 { factors.push(number) }
  factors
}

fn Algebra.id_of(edit self, atom: Atom) -> Int {
  @atoms.find(atom) else {
    @atoms.push(atom)
    @atoms.size - 1
  }
}

fn Algebra.atom(edit self, atom: Atom) -> Sum {
  @term(Ratio.whole(1), [(@id_of(atom), Ratio.whole(1))])
}

fn plus(take total: Sum, other: Sum) -> Sum {
  for product, coefficient in other {
    total[product] = coefficient.plus(total.get(product) else Ratio.whole(0))
    if total[product].is_zero() { _ = total.swap_remove(product) }
  }

  total
}

fn negated(sum: Sum) -> Sum {
  Map.of(sum.keys(), product => (product, sum[product].negated()))
}

fn constant(value: Ratio) -> Sum {
  if value.is_zero() { Sum() } else { Map.of([value], own => (Product(), own)) }
}

fn whole(value: Int) -> Sum { constant(Ratio.whole(value)) }
