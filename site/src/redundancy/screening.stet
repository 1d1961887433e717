// A quick first pass, which narrows down where exact elimination has to look. It works modulo a
// prime, in small numbers. Columns that are independent there are truly independent, so it misses
// nothing, but once in a long while it suspects a column wrongly.
import big { Integer }

// A product of two numbers below this is still exact in a JavaScript number, which keeps it fast.
pub const prime = 67_108_859

pub data Leads {
  // The columns that take one earlier column for each row. What isn't 0 here isn't 0 at all.
  too_few_rows: Set<Int> = Set(),
  // The other columns that seem to be combinations of earlier ones.
  suspects: List<Int> = [],
  // Those, and the columns that seem to make them.
  involved: Set<Int> = Set(),
  // Enough rows to work out the weights from.
  telling_rows: List<Int> = [],
}

pub fn screen(whole_rows: [List<Integer>], columns: [Int], unusable: Set<Int>) -> Leads {
  var rows = whole_rows.map(row => columns.map(column => residue(row[column])))
  var leads = Leads {}, pivot_columns = Map<Int, Int>()
  for at, column in columns {
    nonzero = List.filled_by(rows.size, row => row).filter(row => rows[row][at] != 0)
    if nonzero.first_where(row => not pivot_columns.has(row)) is some(pivot) {
      if unusable.has(column) { continue }
      clear_column(edit rows, pivot, at)
      pivot_columns[pivot] = column
    } else if nonzero.size == rows.size {
      leads.too_few_rows.add(column)
    } else {
      leads.suspects.push(column)
      leads.involved.add(column)
      leads.involved.extend(nonzero.filter_map(row => pivot_columns.get(row)))
    }
  }

  Leads { ..leads, telling_rows: pivot_columns.keys() }
}

// All that matters is which cells end up as 0, so rows are multiplied and never divided.
fn clear_column(edit rows: List<List<Int>>, pivot: Int, at: Int) {
  pivot_row = copy rows[pivot]
  for index in 0..rows.size {
    edit row = rows[index]
    if index == pivot or row[at] == 0 { continue }
    for later in at + 1..row.size {
      row[later] = (row[later] * pivot_row[at] - row[at] * pivot_row[later]).floor_mod(prime)
    }
  }
}

fn residue(value: Integer) -> Int {
  if value.to_int() is some(small) { return small.floor_mod(prime) }
  division = value.div_rem_floor(Integer.from_int(prime)) else panic("the prime isn't zero")
  division.remainder.to_int() else panic("a remainder is less than the prime")
}
