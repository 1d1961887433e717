// The check that decides whether a column may be called redundant or absorbed. Other files only
// propose.
import big { Integer }
import ../numbers/number { Number }
import ../numbers/ratio { Ratio }

// A sum of whole multiples of columns, and of a whole number for each group that the row is in, all
// divided by one whole number.
pub data Combination {
  multiples: List<Multiple>,
  divisor: Integer,
  effects: List<GroupValues> = [],
}

pub data Multiple { column: Int, times: Integer }

// `values` has one for each of a fixed effect's groups.
pub data GroupValues { effect: Int, values: List<Integer> }

// How a fixed effect divides the rows. Its groups are numbered from 0.
pub data Groups { count: Size, of_row: List<Int> }

// The first row of the group that row `at` is in.
pub fn Groups.first_with(self, at: Int) -> Int {
  @of_row.find(@of_row[at]) else panic("a row is in its own group")
}

// The combination uses only earlier columns, and equals the target column on every row. `groups`
// has an item for each fixed effect.
pub spec fn reproduces(
  combination: Combination,
  target: Int,
  rows: [List<Number>],
  groups: [Groups],
) -> Bool {
  combination.divisor.value() != 0
    and combination.multiples.all(multiple => 0 <= multiple.column < target)
    and every at in 0..rows.size { holds_on(combination, target, rows[at], groups, at) }
}

// No value that's involved has been rounded, and sum / divisor is the target's value. The two
// fractions are compared by multiplying across, in numbers that have no limit.
spec fn holds_on(
  combination: Combination,
  target: Int,
  row: [Number],
  groups: [Groups],
  at: Int,
) -> Bool {
  (top, bottom) = sum_of(combination.multiples, row) else return false
  from_groups = sum_of_groups(combination.effects, groups, at) else return false
  wanted = exact_value(row, target) else return false
  (top + from_groups * bottom) * wanted.denominator.value()
    == wanted.numerator.value() * (bottom * combination.divisor.value())
}

spec fn sum_of_groups(effects: [GroupValues], groups: [Groups], at: Int) -> Int? {
  last = effects.last() else return 0
  (try sum_of_groups(effects[..effects.size - 1], groups, at))
    + (try last.on_row(groups, at)).value()
}

// The value of the group that row `at` is in.
pub fn GroupValues.on_row(self, groups: [Groups], at: Int) -> read Integer? {
  @values.get(try (try groups.get(@effect)).of_row.get(at))
}

// A numerator and a denominator, by a/b + c/d = (ad + cb)/bd.
spec fn sum_of(multiples: [Multiple], row: [Number]) -> (Int, Int)? {
  claim if result is some((_, denominator)) { denominator > 0 }

  last = multiples.last() else return (0, 1)
  (top, bottom) = try sum_of(multiples[..multiples.size - 1], row)
  value = try exact_value(row, last.column)
  (
    top * value.denominator.value() + last.times.value() * value.numerator.value() * bottom,
    bottom * value.denominator.value(),
  )
}

fn exact_value(row: [Number], column: Int) -> read Ratio? {
  :exact(value) = try row.get(column) else return none
  value
}

pub fn Combination.check(self, target: Int, rows: [List<Number>], groups: [Groups]) -> Bool {
  claim result == reproduces(self, target, rows, groups)

  if @divisor.is_zero() or not @multiples.all(multiple => 0 <= multiple.column < target) {
    return false
  }

  for at, row in rows {
    if not @check_row(target, row, groups, at) { return false }
  }

  true
}

fn Combination.check_row(self, target: Int, row: [Number], groups: [Groups], at: Int) -> Bool {
  claim result == holds_on(self, target, row, groups, at)

  (top, bottom) = add_up(@multiples, row) else return false
  from_groups = add_up_groups(@effects, groups, at) else return false
  wanted = exact_value(row, target) else return false
  sum = top.add(from_groups.mul(bottom))
  sum.mul(wanted.denominator).compare(wanted.numerator.mul(bottom.mul(@divisor))) == 0
}

fn add_up_groups(effects: [GroupValues], groups: [Groups], at: Int) -> Integer? {
  claim (result is none) == (sum_of_groups(effects, groups, at) is none)
  claim if result is some(sum) { sum_of_groups(effects, groups, at) == some(sum.value()) }

  last = effects.last() else return Integer.from_int(0)
  (try add_up_groups(effects[..effects.size - 1], groups, at)).add(try last.on_row(groups, at))
}

fn add_up(multiples: [Multiple], row: [Number]) -> (Integer, Integer)? {
  claim (result is none) == (sum_of(multiples, row) is none)
  claim if result is some((a, b)) { sum_of(multiples, row) == some((a.value(), b.value())) }

  last = multiples.last() else return (Integer.from_int(0), Integer.from_int(1))
  (top, bottom) = try add_up(multiples[..multiples.size - 1], row)
  value = try exact_value(row, last.column)
  (
    top.mul(value.denominator).add(last.times.mul(value.numerator).mul(bottom)),
    bottom.mul(value.denominator),
  )
}
