// Makes fields and rows of lines that have been cut up, whichever way that was done.
import ./cells { Cell, Row }

pub const max_rows = 500

pub data Unreadable { line: Int, message: Text }

pub data Record { line: Int, texts: List<Text> }

// No cell has its number yet.
pub data Grid { fields: List<Text> = [], rows: List<Row> = [] }

// The first record is the header.
pub fn of(records: [Record], advice_on_extra_values: Str = "") -> Grid fails Unreadable {
  header = records.first() else return Grid {}
  if records.get(max_rows + 1) is some(extra) {
    fail Unreadable { line: extra.line, message: "The page checks up to {max_rows} rows." }
  }

  check_names(header)
  Grid {
    fields: header.texts.filter(name => not name.is_empty()),
    rows: records[1..].map(record => row_of(record, header, advice_on_extra_values)),
  }
}

fn check_names(header: Record) {
  var seen = Set<Text>()
  for name in header.texts {
    if not name.is_empty() and not seen.add(name) {
      fail Unreadable { line: header.line, message: "The header names {name} twice." }
    }
  }
}

// In a CSV file from R or pandas, the rows' labels are a field with no name, so that's left out.
fn row_of(record: Record, header: Record, advice_on_extra_values: Str) -> Row {
  (found, wanted) = (record.texts.size, header.texts.size)
  if found != wanted {
    var message = "It has {found.with_noun("value", "values")}, but the header has {wanted}."
    if found > wanted { message.add(advice_on_extra_values) }
    fail Unreadable { line: record.line, message }
  }

  var kept = List<Cell>()
  for index, text in record.texts {
    if not header.texts[index].is_empty() { kept.push(Cell { text, number: none }) }
  }

  Row { line: record.line, cells: kept }
}
