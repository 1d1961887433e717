// Gauss-Jordan elimination modulo a prime. Columns that are independent there are truly
// independent, so it misses nothing, but once in a long while it suspects a column wrongly.
import ./modular

pub data Leads {
  // The columns that seem to be combinations of earlier ones, each with a weight for every one of
  // those.
  suspects: Map<Int, List<Int>>,
  // Enough rows to work out the weights from.
  telling_rows: List<Int>,
}

// Looks only at `columns`, and gives no weight to any of `unusable`.
pub fn screen(take rows: List<List<Int>>, columns: [Int], unusable: Set<Int>, prime: Int) -> Leads {
  var suspects = Map<Int, List<Int>>(), pivot_columns = Map<Int, Int>()
  for at in columns {
    nonzero = List.filled_by(rows.size, row => row).filter(row => rows[row][at] != 0)
    if nonzero.first_where(row => not pivot_columns.has(row)) is some(pivot) {
      if unusable.has(at) { continue }
      clear_column(edit rows, pivot, at, prime)
      pivot_columns[pivot] = at
    } else {
      var weights = List.filled(at, 0)
      for row in nonzero { weights[pivot_columns[row]] = rows[row][at] }
      suspects[at] = weights
    }
  }

  Leads { suspects, telling_rows: pivot_columns.keys() }
}

// Nothing reads this column or an earlier one again, so only the later ones are updated.
fn clear_column(edit rows: List<List<Int>>, pivot: Int, at: Int, prime: Int) {
  scale = modular.inverse(rows[pivot][at], prime) else panic("a pivot isn't 0")
  pivot_row = rows[pivot].map(value => value * scale % prime)
  for index in 0..rows.size {
    times = rows[index][at]
    if index != pivot and times != 0 {
      modular.subtract(edit rows[index], times, pivot_row, prime, from: at + 1)
    }
  }

  rows[pivot] = pivot_row
}
