// The sample rows, as they're pasted from a spreadsheet, a CSV file or a console.
import csv
import ./cells { Cell, Row }
import ./decimal_mark { DecimalMark }
import ./grid { Grid, Unreadable }
import ./notation { Notation }
import ./printed
import ./separated
import ../numbers/marks { Mark }

pub data Sample {
  fields: List<Text> = [],
  rows: List<Row> = [],
  notations: List<Notation> = [],
  // The decimal mark, if it isn't the usual one for the separator. That's only ever a guess.
  guessed_mark: Mark? = none,
}

pub fn Sample.cell(self, row: Row, field: Str) -> read Cell? {
  claim if result is some(found) {
    any at in 0..min(@fields.size, row.cells.size) {
      @fields[at] == field and identical(found, row.cells[at])
    }
  } else {
    not @fields.has(field)
  }

  row.cells[try @fields.find(field)]
}

pub fn Sample.notation(self, field: Str) -> Notation {
  @notations[@fields.find(field) else return :plain]
}

pub fn Sample.has_values(self, row: Row, fields: [Text]) -> Bool {
  fields.all(field => @cell(row, field) is some(cell) and not cell.is_missing())
}

pub fn read(text: Str) -> Sample fails Unreadable {
  separator = csv.guess_separator(text)
  var found = cut_up(text, separator)
  mark = DecimalMark(found, separator)
  var notations = List<Notation>()
  for at in 0..found.fields.size {
    notations.push(notation.read_field(edit found.rows, at, mark))
  }

  mark.refuse_doubtful_numbers(found.rows)
  Sample { fields: take found.fields, rows: take found.rows, notations, guessed_mark: mark.guess() }
}

// The text that the sample was read from, less the rows that start on `lines`.
pub fn Sample.text_without(self, text: Str, lines: [Int]) -> Text {
  var kept = List<Text>(), is_dropping = false
  for index, line in text.lines() {
    // A quoted cell can carry a row over several lines.
    if @rows.any(row => row.line == index + 1) { is_dropping = lines.has(index + 1) }
    if not is_dropping { kept.push(line) }
  }

  kept.join("\n")
}

fn cut_up(text: Str, separator: csv.Separator) -> Grid {
  if not separated.uses(text, separator) and printed.read(text) is some(found) { return found }
  separated.read(text, separator)
}
