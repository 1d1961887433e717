// Finds the redundant columns of a matrix.
import big { Integer }
import ./combination { Combination, Groups, reproduces }
import ./elimination
import ./screening
import ../numbers/number { Number }
import ../numbers/ratio { Ratio, divide_exactly, gcd }

// Each column that the earlier ones can make is in one of these. A combination that takes a column
// for each row is slow to work out and shows nothing, so it's skipped wherever that can be
// foreseen.
pub data Made { combinations: Map<Int, Combination>, too_few_rows: Set<Int> = Set() }

pub fn Made.has(self, column: Int) -> Bool {
  @combinations.has(column) or @too_few_rows.has(column)
}

// A column in `unusable` may be made, but is never used to make another.
pub fn find(rows: [List<Number>], width: Size, unusable: Set<Int> = Set()) -> Made {
  claim every column, found in result.combinations { reproduces(found, column, rows, []) }

  exact = List
    .filled_by(width, column => column)
    .filter(column => rows.all(row => row[column] is :exact(_)))
  whole_rows = rows.map(row => without_fractions(row))
  leads = screening.screen(whole_rows, exact, unusable)
  few_rows = leads.telling_rows.map(row => whole_rows[row])
  confirmed = checked(elimination.solve(few_rows, leads.involved.keys().sorted(), unusable), rows)
  if leads.suspects.all(column => confirmed.has(column)) {
    return Made { combinations: confirmed, too_few_rows: leads.too_few_rows }
  }

  // A false lead may have hidden a true one, so this starts again with the whole matrix.
  Made { combinations: checked(elimination.solve(whole_rows, exact, unusable), rows) }
}

pub fn checked(
  proposals: Map<Int, Combination>,
  rows: [List<Number>],
  groups: [Groups] = [],
) -> Map<Int, Combination> {
  claim every column, found in result { reproduces(found, column, rows, groups) }

  var accepted = Map<Int, Combination>()
  for column, proposal in proposals {
    if proposal.check(column, rows, groups) { accepted[column] = proposal }
  }

  accepted
}

// Multiplying a whole row by one number doesn't change which combinations hold on it. A rounded
// value becomes 0, as its column isn't searched.
fn without_fractions(row: [Number]) -> List<Integer> {
  var scale = Integer.from_int(1)
  for cell in row {
    :exact(value) = cell else continue
    if value.denominator.to_int() == 1 { continue }
    scale = scale.mul(divide_exactly(value.denominator, gcd(scale, value.denominator)))
  }

  row.map(cell => match cell {
    :exact(value) if not value.is_zero() =>
      value.numerator.mul(divide_exactly(scale, value.denominator))
    else => Integer.from_int(0)
  })
}
