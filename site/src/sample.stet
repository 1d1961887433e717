// Reads the sample rows, as they're pasted from a spreadsheet, a CSV file or a console.
import csv
import unicode
import ./alignment
import ./numbers/amounts { Amount, Unit }
import ./numbers/marks { Mark }
import ./numbers/number { Number }

pub const max_rows = 500

const missing_marks: List<Text> = [
  "", "NA", "<NA>", "NaN", "nan", "N/A", "n/a", "#N/A", "NULL", "null", ".",
]

pub data Sample {
  fields: List<Text> = [],
  rows: List<Row> = [],
  notations: List<Notation> = [],
  // The decimal mark, if it isn't the usual one for the separator. That's only ever a guess.
  guessed_mark: Mark? = none,
}

// How a field's numbers are written. There's one of these for each field.
pub type Notation =
  // They have no sign, or some of the field's values aren't numbers at all.
  | plain
  // They all have this unit's sign, which is left off.
  | signed(Unit, example: Cell)
  // These two values are in different units, so no sign is left off.
  | mixed(Text, Text)
  // They'd all be numbers but for marks between thousands, as in this one.
  | grouped(line: Int, text: Text)

// A row has a cell for each field, and is known to people by its line in the text.
pub data Row { line: Int, cells: List<Cell> }

pub data Cell { text: Text, number: Number? }
pub data Unreadable { line: Int, message: Text }

data Record { line: Int, texts: List<Text> }

pub fn Cell.is_missing(self) -> Bool { missing_marks.has(@text) }

pub fn Cell.is_numeric(self) -> Bool { @number is not none or amounts.is_well_formed(@text) }

pub fn Sample.cell(self, row: Row, field: Str) -> read Cell? {
  claim if result is some(found) {
    any at in 0..min(@fields.size, row.cells.size) {
      @fields[at] == field and identical(found, row.cells[at])
    }
  } else {
    not @fields.has(field)
  }

  row.cells[try @fields.find(field)]
}

pub fn Sample.notation(self, field: Str) -> Notation {
  @notations[@fields.find(field) else return :plain]
}

pub fn Sample.has_values(self, row: Row, fields: [Text]) -> Bool {
  fields.all(field => @cell(row, field) is some(cell) and not cell.is_missing())
}

pub spec fn Sample.is_numeric(self, row: Row, field: Str) -> Bool {
  @cell(row, field) is some(cell) and not cell.is_missing() and cell.is_numeric()
}

pub spec fn Sample.is_word(self, row: Row, field: Str) -> Bool {
  @cell(row, field) is some(cell) and not cell.is_missing() and not cell.is_numeric()
}

// The field's values that are text, by the positions of their rows, if any of its others is a
// number or an amount.
pub fn Sample.strays(self, field: Str) -> Map<Int, Text> {
  claim if @rows.any(row => @is_numeric(row, field)) {
    every at, row in @rows { result.has(at) or not @is_word(row, field) }
  }

  var words = Map<Int, Text>(), unread = Map<Int, Text>()
  var has_numeric = false, has_number = false
  for at, row in @rows {
    invariant has_numeric == @rows[..at].any(earlier => @is_numeric(earlier, field))
    invariant every earlier in 0..at { words.has(earlier) or not @is_word(@rows[earlier], field) }

    cell = @cell(row, field) else continue
    if cell.is_missing() { continue }
    if cell.is_numeric() { has_numeric = true } else { words[at] = cell.text }
    if cell.number is not none {
      has_number = true
    } else if not marks.groups_thousands(amounts.split(cell.text).digits) {
      unread[at] = cell.text
    }
  }

  // A word can keep an 8,5 beside it from being read, so the words take the blame first.
  if has_numeric and not words.is_empty() { return words }
  if has_number and @notation(field) == :plain { unread } else { Map() }
}

// A value such as 1,200 that's read as 1.2, where the usual mark would have made it thousands.
pub fn Sample.guessed_decimal(self, field: Str) -> Cell? {
  mark = try @guessed_mark
  @rows
    .filter_map(row => @cell(row, field))
    .first_where(
      cell => cell.number is not none
        and mark.could_group_thousands(amounts.split(cell.text).digits)
    )
}

pub fn read(text: Str) -> Sample fails Unreadable {
  separator = csv.guess_separator(text)
  printed = split_at_spaces(text, separator)
  is_printed = printed is not none
  records = printed else split_at(text, separator)
  header = records.first() else return Sample {}
  if records.get(max_rows + 1) is some(extra) {
    fail Unreadable { line: extra.line, message: "The page checks up to {max_rows} rows." }
  }

  check_names(header)

  fields = header.texts.filter(name => not name.is_empty())
  var rows = records[1..].map(record => read_row(record, header, is_printed))

  // Where cells are separated by semicolons, a comma is usually the decimal mark.
  usual_mark = if separator == ';' { Mark.comma } else { Mark.point }
  mark = marks.decimal_mark(digits_of_numeric_fields(rows, fields.size), usual_mark)
  var notations = List<Notation>()
  for at in 0..fields.size {
    notations.push(read_numbers(edit rows, at, mark, usual_mark))
  }

  check_marks(rows, mark)
  Sample { fields, rows, notations, guessed_mark: if mark == usual_mark { none } else { mark } }
}

// The text that the sample was read from, less the rows that start on `lines`.
pub fn Sample.text_without(self, text: Str, lines: [Int]) -> Text {
  var kept = List<Text>(), is_dropping = false
  for index, line in text.lines() {
    // A quoted cell can carry a row over several lines.
    if @rows.any(row => row.line == index + 1) { is_dropping = lines.has(index + 1) }
    if not is_dropping { kept.push(line) }
  }

  kept.join("\n")
}

fn split_at(text: Str, separator: csv.Separator) -> List<Record> {
  repaired =
    csv.repair(text, separator, csv.Leniency { quotes: :allow_bare, trim_around_quotes: true })
  var reader = csv.reader(repaired, separator), records = List<Record>()
  while records.size <= max_rows + 1 {
    has_row = reader.next() catch error {
      fail Unreadable { line: error.line, message: "A quote or a line break is out of place." }
    }

    if not has_row { break }
    texts: List<Text> = reader.row.map(cell => "{unicode.trim(cell)}")
    if texts.any(cell => not cell.is_empty()) { records.push(Record { line: reader.line, texts }) }
  }

  records
}

// R and pandas print a table with spaces between its cells, and a label before each row. This is
// none if the text isn't laid out that way.
fn split_at_spaces(text: Str, separator: csv.Separator) -> List<Record>? {
  if is_separated_by(text, separator) { return none }

  var records = List<Record>()
  for index, line in text.lines() {
    if line.is_blank() { continue }
    records.push(Record { line: index + 1, texts: line.words().list().map(word => "{word}") })
  }

  width = (try records.first()).texts.size
  if alignment.has_spare_names(text) {
    fail Unreadable {
      line: records[0].line,
      message: "It has more names than a row has values. Names with spaces, and empty fields, "
        + "need commas or tabs between them.",
    }
  }

  first_row_width = records.get(1)?.texts.size else width
  if width < 2 or first_row_width < width { return none }
  has_extra_words = records.any(record => record.texts.size > width)
  if has_extra_words and starts_with_labels(text) { records[0].texts.insert(0, "") }
  records
}

// A comma inside a number, as in 8,5, doesn't show that commas separate the cells.
fn is_separated_by(text: Str, separator: csv.Separator) -> Bool {
  if separator != ',' { return text.has(separator) }
  text.words().any(word => word.ends_with(",") or (word.has(',') and not amounts.is_amount(word)))
}

// A row's extra word may be its label, or half of a value such as San Jose. Labels show themselves
// by leaving each value under a name, or by counting the rows without being under one.
fn starts_with_labels(text: Str) -> Bool {
  lines = text.lines().filter(line => not line.is_blank())
  (names, rows) = (word_ends(lines[0]), lines[1..])
  ends = rows.map(row => word_ends(row))

  // A row of another length gets the table refused, but the labels decide which row is to blame.
  fitting = ends.filter(row => row.size == names.size + 1)
  is_lined_up = not fitting.is_empty() and fitting.all(row => row[1..] == names)
  if ends.any(row => row.size <= names.size) { return is_lined_up and are_counted(rows) }
  is_lined_up or (not ends.all(row => row[0] == names[0]) and are_counted(rows))
}

// The count may skip, since rows get removed.
fn are_counted(rows: [Str]) -> Bool {
  labels = rows.filter_map(row => row.words().list()[0].parse_digits(10))
  labels.size == rows.size and labels == Set.of(labels).keys().sorted()
}

// These are counted back from the line's end, since a header's indent is easily lost in copying.
fn word_ends(line: Str) -> List<Int> {
  var rest = line.trim()
  line.words().list().map(word => {
    rest = rest.trim().trim_prefix(word)
    rest.char_count()
  })
}

fn check_names(header: Record) {
  var seen = Set<Text>()
  for name in header.texts {
    if not name.is_empty() and not seen.add(name) {
      fail Unreadable { line: header.line, message: "The header names {name} twice." }
    }
  }
}

// A field with no name holds the labels that R and pandas give to rows, so it's left out.
fn read_row(record: Record, header: Record, is_printed: Bool) -> Row {
  if record.texts.size != header.texts.size {
    labels = if is_printed and header.texts[0].is_empty() { 1 } else { 0 }
    (found, wanted) = (record.texts.size - labels, header.texts.size - labels)
    var message = "It has {found.with_noun("value", "values")}, but the header has {wanted}."
    if is_printed and found > wanted {
      message.add(" Values with spaces need commas or tabs between them.")
    }

    fail Unreadable { line: record.line, message }
  }

  var cells = List<Cell>()
  for index, text in record.texts {
    if not header.texts[index].is_empty() { cells.push(Cell { text, number: none }) }
  }

  Row { line: record.line, cells }
}

// Among addresses or lists, a value such as 172.217.164.110 or 6,7 only looks like a number.
fn digits_of_numeric_fields(rows: [Row], width: Size) -> List<Text> {
  var digits = List<Text>()
  for at in 0..width {
    if rows.all(row => row.cells[at].is_missing() or row.cells[at].is_numeric()) {
      digits.append(rows.map(row => amounts.split(row.cells[at].text).digits))
    }
  }

  digits
}

// Gives a number to each of a field's cells that holds one.
fn read_numbers(edit rows: List<Row>, at: Int, mark: Mark, usual_mark: Mark) -> Notation {
  var first_in_unit = Map<Unit, Cell>(), has_text = false
  var grouped: Notation? = none
  for edit row in rows {
    edit cell = row.cells[at]
    amount = amounts.split(cell.text)
    cell.number = number_in(amount, mark, usual_mark)
    if cell.is_missing() { continue }
    if cell.number is none and not marks.groups_thousands(amount.digits) {
      has_text = true
      continue
    }

    if cell.number is none and grouped is none { grouped = Notation.grouped(row.line, cell.text) }
    if not first_in_unit.has(amount.unit) { first_in_unit[amount.unit] = cell }
  }

  if first_in_unit.values() is [one, other, ..] {
    for edit row in rows {
      if amounts.split(row.cells[at].text).unit != :plain { row.cells[at].number = none }
    }

    return :mixed(one.text, other.text)
  }

  if has_text { return :plain }
  if grouped is some(found) { return found }
  unit = first_in_unit.keys().first() else Unit.plain
  if unit == :plain { :plain } else { :signed(unit, first_in_unit.values()[0]) }
}

fn number_in(amount: Amount, mark: Mark, usual_mark: Mark) -> Number? {
  // Without a sign, such a number gets the whole sample refused.
  if amount.unit != :plain and mark.other().could_group_thousands(amount.digits) { return none }

  has_decimal_commas = mark == :comma or usual_mark == :comma
  number.read(if has_decimal_commas { amount.digits.replace(",", ".") } else { amount.digits })
}

// To read 1.200 as 1.2 where it means 1200 would make or hide a combination without a word.
fn check_marks(rows: [Row], decimal_mark: Mark) {
  other = decimal_mark.other()
  for row in rows {
    for cell in row.cells {
      amount = cell.number else continue
      if not other.could_group_thousands(cell.text) { continue }
      readings = "{amount.full_text()} or {cell.text.replace(other.written, "")}"
      message = "{cell.text} could mean {readings}. Leave out any marks between thousands."
      fail Unreadable { line: row.line, message }
    }
  }
}
