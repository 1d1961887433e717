// The check that decides whether a column may be called redundant. Other files only propose.
import big { Integer }
import ../numbers/number { Number }
import ../numbers/ratio { Ratio }

// A sum of whole multiples of columns, all divided by one whole number.
pub data Combination { multiples: List<Multiple>, divisor: Integer }
pub data Multiple { column: Int, times: Integer }

// The combination uses only earlier columns, and equals the target column on every row.
pub spec fn reproduces(combination: Combination, target: Int, rows: [List<Number>]) -> Bool {
  combination.divisor.value() != 0
    and combination.multiples.all(multiple => 0 <= multiple.column < target)
    and rows.all(row => holds_on(combination, target, row))
}

// No value that's involved has been rounded, and sum / divisor is the target's value. The two
// fractions are compared by multiplying across, in numbers that have no limit.
spec fn holds_on(combination: Combination, target: Int, row: [Number]) -> Bool {
  (top, bottom) = sum_of(combination.multiples, row) else return false
  wanted = exact_value(row, target) else return false
  top * wanted.denominator.value()
    == wanted.numerator.value() * (bottom * combination.divisor.value())
}

// A numerator and a denominator, by a/b + c/d = (ad + cb)/bd.
spec fn sum_of(multiples: [Multiple], row: [Number]) -> (Int, Int)? {
  claim if result is some((_, denominator)) { denominator > 0 }

  last = multiples.last() else return (0, 1)
  (top, bottom) = try sum_of(multiples[..multiples.size - 1], row)
  value = try exact_value(row, last.column)
  (
    top * value.denominator.value() + last.times.value() * value.numerator.value() * bottom,
    bottom * value.denominator.value(),
  )
}

fn exact_value(row: [Number], column: Int) -> read Ratio? {
  :exact(value) = try row.get(column) else return none
  value
}

pub fn Combination.check(self, target: Int, rows: [List<Number>]) -> Bool {
  claim result == reproduces(self, target, rows)

  not @divisor.is_zero()
    and @multiples.all(multiple => 0 <= multiple.column < target)
    and rows.all(row => @check_row(target, row))
}

fn Combination.check_row(self, target: Int, row: [Number]) -> Bool {
  claim result == holds_on(self, target, row)

  (top, bottom) = add_up(@multiples, row) else return false
  wanted = exact_value(row, target) else return false
  top.mul(wanted.denominator).compare(wanted.numerator.mul(bottom.mul(@divisor))) == 0
}

fn add_up(multiples: [Multiple], row: [Number]) -> (Integer, Integer)? {
  claim (result is none) == (sum_of(multiples, row) is none)
  claim if result is some((a, b)) { sum_of(multiples, row) == some((a.value(), b.value())) }

  last = multiples.last() else return (Integer.from_int(0), Integer.from_int(1))
  (top, bottom) = try add_up(multiples[..multiples.size - 1], row)
  value = try exact_value(row, last.column)
  (
    top.mul(value.denominator).add(last.times.mul(value.numerator).mul(bottom)),
    bottom.mul(value.denominator),
  )
}
