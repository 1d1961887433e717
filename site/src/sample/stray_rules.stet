// Says what it is for a field to mix words with numbers. This is only for proofs.
import ./cells { Cell, Row }
import ./sample { Sample }
import ../numbers/amounts

pub spec fn has_written_number(table: Sample, row: Row, field: Str) -> Bool {
  table.cell(row, field) is some(cell) and not cell.is_missing() and is_written_as_number(cell)
}

pub spec fn has_word(table: Sample, row: Row, field: Str) -> Bool {
  table.cell(row, field) is some(cell) and not cell.is_missing() and not is_written_as_number(cell)
}

// It needn't have been read as one.
spec fn is_written_as_number(cell: Cell) -> Bool {
  cell.number is not none or amounts.is_number_with_either_mark(cell.text)
}
