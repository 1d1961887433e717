import ./cells { Cell }
import ./sample

// The fields and then each row, with a # before each number.
pub fn outline(text: Str) -> Text {
  found = sample.read(text) catch problem { return "line {problem.line}: {problem.message}" }
  rows = found.rows.map(row => " / {row.cells.map(cell => shown(cell)).join("|")}")
  "{found.fields.join("|")}{rows.join("")}"
}

pub fn shown(cell: Cell) -> Text {
  if cell.number is some(value) { return "#{value.full_text()}" }
  if cell.is_missing() { "?" } else { cell.text }
}
