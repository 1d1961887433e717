// Cuts up rows that have commas, tabs or the like between their cells, and quotes as in CSV.
import csv
import unicode
import ./grid { Grid, Record, Unreadable, max_rows }
import ../numbers/amounts

// A comma inside a number, as in 8,5, doesn't show that commas separate the cells.
pub fn uses(text: Str, separator: csv.Separator) -> Bool {
  if separator != ',' { return text.has(separator) }
  text.words().any(
    word => word.ends_with(",") or (word.has(',') and not amounts.is_number_ignoring_marks(word))
  )
}

pub fn read(text: Str, separator: csv.Separator) -> Grid fails Unreadable {
  repaired =
    csv.repair(text, separator, csv.Leniency { quotes: :allow_bare, trim_around_quotes: true })
  var reader = csv.reader(repaired, separator), records = List<Record>()
  while records.size <= max_rows + 1 {
    has_row = reader.next() catch error {
      fail Unreadable { line: error.line, message: "A quote or a line break is out of place." }
    }

    if not has_row { break }
    texts: List<Text> = reader.row.map(cell => "{unicode.trim(cell)}")
    if texts.any(cell => not cell.is_empty()) { records.push(Record { line: reader.line, texts }) }
  }

  grid.of(records)
}
