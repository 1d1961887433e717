// Finds the columns that are combinations of earlier ones, by Gauss-Jordan elimination in whole
// numbers. Dividing by the last pivot at each step (Bareiss's method) keeps those numbers short.
import big { Integer }
import ./combination { Combination, Multiple }
import ../numbers/ratio { divide_exactly }

// Looks only at `columns`, and gives a combination for each that the others before it can make.
pub fn solve(
  whole_rows: [List<Integer>],
  columns: [Int],
  unusable: Set<Int>,
) -> Map<Int, Combination> {
  var rows = whole_rows.map(row => columns.map(column => row[column]))
  var found = Map<Int, Combination>(), kept = List<Int>(), divisor = Integer.from_int(1)
  for at, column in columns {
    if rows[kept.size..].find_where(row => not row[at].is_zero()) is some(offset) {
      if unusable.has(column) { continue }
      rows.swap(kept.size, kept.size + offset)
      clear_column(edit rows, kept.size, at, divisor)
      divisor = rows[kept.size][at]
      kept.push(column)
    } else {
      multiples =
        List.filled_by(kept.size, row => Multiple { column: kept[row], times: rows[row][at] })
      found[column] = Combination {
        multiples: multiples.filter(multiple => not multiple.times.is_zero()),
        divisor,
      }
    }
  }

  found
}

// Nothing reads this column or an earlier one again, so only the later ones are updated.
fn clear_column(edit rows: List<List<Integer>>, pivot: Int, at: Int, divisor: Integer) {
  pivot_row = copy rows[pivot]
  for index in 0..rows.size {
    if index == pivot { continue }
    edit row = rows[index]
    for later in at + 1..row.size {
      crossed = row[later].mul(pivot_row[at]).sub(row[at].mul(pivot_row[later]))
      row[later] = divide_exactly(crossed, divisor)
    }
  }
}
