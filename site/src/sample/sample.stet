// Reads the sample rows, as they're pasted from a spreadsheet, a CSV file or a console.
import csv
import ./cells { Cell, Row }
import ./grid { Grid, Unreadable }
import ./printed
import ./separated
import ../numbers/amounts { Amount, Unit }
import ../numbers/marks { Mark }
import ../numbers/number { Number }

pub data Sample {
  fields: List<Text> = [],
  rows: List<Row> = [],
  notations: List<Notation> = [],
  // The decimal mark, if it isn't the usual one for the separator. That's only ever a guess.
  guessed_mark: Mark? = none,
}

// How a field's numbers are written. There's one of these for each field.
pub type Notation =
  // They have no sign, or some of the field's values aren't numbers at all.
  | plain
  // They all have this unit's sign, which is left off.
  | signed(Unit, example: Cell)
  // These two values are in different units, so no sign is left off.
  | mixed(Text, Text)
  // They'd all be numbers but for marks between thousands, as in this one.
  | grouped(line: Int, text: Text)

pub fn Sample.cell(self, row: Row, field: Str) -> read Cell? {
  claim if result is some(found) {
    any at in 0..min(@fields.size, row.cells.size) {
      @fields[at] == field and identical(found, row.cells[at])
    }
  } else {
    not @fields.has(field)
  }

  row.cells[try @fields.find(field)]
}

pub fn Sample.notation(self, field: Str) -> Notation {
  @notations[@fields.find(field) else return :plain]
}

pub fn Sample.has_values(self, row: Row, fields: [Text]) -> Bool {
  fields.all(field => @cell(row, field) is some(cell) and not cell.is_missing())
}

pub spec fn Sample.is_numeric(self, row: Row, field: Str) -> Bool {
  @cell(row, field) is some(cell) and not cell.is_missing() and cell.is_numeric()
}

pub spec fn Sample.is_word(self, row: Row, field: Str) -> Bool {
  @cell(row, field) is some(cell) and not cell.is_missing() and not cell.is_numeric()
}

// The field's values that are text, by the positions of their rows, if any of its others is a
// number or an amount.
pub fn Sample.strays(self, field: Str) -> Map<Int, Text> {
  claim if @rows.any(row => @is_numeric(row, field)) {
    every at, row in @rows { result.has(at) or not @is_word(row, field) }
  }

  var words = Map<Int, Text>(), unread = Map<Int, Text>()
  var has_numeric = false, has_number = false
  for at, row in @rows {
    invariant has_numeric == @rows[..at].any(earlier => @is_numeric(earlier, field))
    invariant every earlier in 0..at { words.has(earlier) or not @is_word(@rows[earlier], field) }

    cell = @cell(row, field) else continue
    if cell.is_missing() { continue }
    if cell.is_numeric() { has_numeric = true } else { words[at] = cell.text }
    if cell.number is not none {
      has_number = true
    } else if not marks.groups_thousands(amounts.split(cell.text).digits) {
      unread[at] = cell.text
    }
  }

  // A word can keep an 8,5 beside it from being read, so the words take the blame first.
  if has_numeric and not words.is_empty() { return words }
  if has_number and @notation(field) == :plain { unread } else { Map() }
}

// A value such as 1,200 that's read as 1.2, where the usual mark would have made it thousands.
pub fn Sample.guessed_decimal(self, field: Str) -> Cell? {
  mark = try @guessed_mark
  @rows
    .filter_map(row => @cell(row, field))
    .first_where(
      cell => cell.number is not none
        and mark.could_group_thousands(amounts.split(cell.text).digits)
    )
}

pub fn read(text: Str) -> Sample fails Unreadable {
  separator = csv.guess_separator(text)
  Grid { fields, rows: unread_rows } = cut_up(text, separator)
  var rows = unread_rows

  // Where cells are separated by semicolons, a comma is usually the decimal mark.
  usual_mark = if separator == ';' { Mark.comma } else { Mark.point }
  mark = marks.decimal_mark(digits_of_numeric_fields(rows, fields.size), usual_mark)
  var notations = List<Notation>()
  for at in 0..fields.size {
    notations.push(read_numbers(edit rows, at, mark, usual_mark))
  }

  check_marks(rows, mark)
  Sample { fields, rows, notations, guessed_mark: if mark == usual_mark { none } else { mark } }
}

// The text that the sample was read from, less the rows that start on `lines`.
pub fn Sample.text_without(self, text: Str, lines: [Int]) -> Text {
  var kept = List<Text>(), is_dropping = false
  for index, line in text.lines() {
    // A quoted cell can carry a row over several lines.
    if @rows.any(row => row.line == index + 1) { is_dropping = lines.has(index + 1) }
    if not is_dropping { kept.push(line) }
  }

  kept.join("\n")
}

fn cut_up(text: Str, separator: csv.Separator) -> Grid {
  if not separated.uses(text, separator) and printed.read(text) is some(found) { return found }
  separated.read(text, separator)
}

// Among addresses or lists, a value such as 172.217.164.110 or 6,7 only looks like a number.
fn digits_of_numeric_fields(rows: [Row], width: Size) -> List<Text> {
  var digits = List<Text>()
  for at in 0..width {
    if rows.all(row => row.cells[at].is_missing() or row.cells[at].is_numeric()) {
      digits.append(rows.map(row => amounts.split(row.cells[at].text).digits))
    }
  }

  digits
}

// Gives a number to each of a field's cells that holds one.
fn read_numbers(edit rows: List<Row>, at: Int, mark: Mark, usual_mark: Mark) -> Notation {
  var first_in_unit = Map<Unit, Cell>(), has_text = false
  var grouped: Notation? = none
  for edit row in rows {
    edit cell = row.cells[at]
    amount = amounts.split(cell.text)
    cell.number = number_in(amount, mark, usual_mark)
    if cell.is_missing() { continue }
    if cell.number is none and not marks.groups_thousands(amount.digits) {
      has_text = true
      continue
    }

    if cell.number is none and grouped is none { grouped = Notation.grouped(row.line, cell.text) }
    if not first_in_unit.has(amount.unit) { first_in_unit[amount.unit] = cell }
  }

  if first_in_unit.values() is [one, other, ..] {
    for edit row in rows {
      if amounts.split(row.cells[at].text).unit != :plain { row.cells[at].number = none }
    }

    return :mixed(one.text, other.text)
  }

  if has_text { return :plain }
  if grouped is some(found) { return found }
  unit = first_in_unit.keys().first() else Unit.plain
  if unit == :plain { :plain } else { :signed(unit, first_in_unit.values()[0]) }
}

fn number_in(amount: Amount, mark: Mark, usual_mark: Mark) -> Number? {
  // Without a sign, such a number gets the whole sample refused.
  if amount.unit != :plain and mark.other().could_group_thousands(amount.digits) { return none }

  has_decimal_commas = mark == :comma or usual_mark == :comma
  number.read(if has_decimal_commas { amount.digits.replace(",", ".") } else { amount.digits })
}

// To read 1.200 as 1.2 where it means 1200 would make or hide a combination without a word.
fn check_marks(rows: [Row], decimal_mark: Mark) {
  other = decimal_mark.other()
  for row in rows {
    for cell in row.cells {
      amount = cell.number else continue
      if not other.could_group_thousands(cell.text) { continue }
      readings = "{amount.full_text()} or {cell.text.replace(other.written, "")}"
      message = "{cell.text} could mean {readings}. Leave out any marks between thousands."
      fail Unreadable { line: row.line, message }
    }
  }
}
