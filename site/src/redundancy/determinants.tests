// By cofactors, which shares nothing with elimination.
fn determinant(square: [List<Int>]) -> Int {
  top = square.first() else return 1
  var total = 0
  for at, value in top {
    minor = determinant(square[1..].map(row => row[..at] + row[at + 1..]))
    total += if at % 2 == 0 { value * minor } else { -value * minor }
  }

  total
}

// Columns are independent just when the determinant of their dot products isn't zero.
pub fn are_independent(rows: [List<Int>], columns: [Int]) -> Bool {
  determinant(columns.map(a => columns.map(b => rows.sum(row => row[a] * row[b])))) != 0
}
