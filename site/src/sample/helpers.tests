import ./cells { Cell }
import ./sample

// The fields and then each row, with a # before each number.
pub fn outline(text: Str) -> Text {
  found = sample.read(text) catch problem { return "line {problem.line}: {problem.message}" }
  rows = found.rows.map(row => " / {row.cells.map(cell => shown(cell)).join("|")}")
  "{found.fields.join("|")}{rows.join("")}"
}

pub fn shown(cell: Cell) -> Text {
  if cell.number is some(value) { return "#{value.full_text()}" }
  if cell.is_missing() { "?" } else { cell.text }
}

// A number as a spreadsheet shows it, with only the decimals that it needs.
pub fn spelled(thousandths: Int, decimal_mark: Str, thousands_mark: Str) -> Text {
  var digits = "{thousandths.abs() / 1000}", groups = ""
  while digits.size > 3 {
    groups = "{thousands_mark}{digits[digits.size - 3..]}{groups}"
    digits.truncate(digits.size - 3)
  }

  fraction = "0.{(thousandths.abs() % 1000).zero_pad(3)}".without_trailing_zeros()
  sign = if thousandths < 0 { "-" } else { "" }
  "{sign}{digits}{groups}{fraction[1..].replace(".", decimal_mark)}"
}

pub type Digits = Int where -9999 <= it <= 9999
pub type Zeros = Int where 0 <= it <= 5
