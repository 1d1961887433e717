import ./helpers { outline }

test "the usual layouts are all read" {
  text = each(
    "price,city\n1.50,Austin\nNA,Boston",
    "\u{feff}price, city\r\n1.5, \"Austin\"\r\n,Boston\r\n,\r\n",
    "price\tcity\n1.5\tAustin\n\tBoston\n",
    "price;city\n1,5;Austin\n;Boston",
    "\"\",\"price\",\"city\"\n\"1\",1.5,\"Austin\"\n\"2\",NA,\"Boston\"",
    "  price   city\n1   1.5 Austin\n2    NA Boston",
    "price city\n1.5 Austin\nNaN Boston",
  )

  expect outline(text) == "price|city / #1.5|Austin / ?|Boston"
}

test "a single field may have spaces in it" {
  expect outline("city\nNew York\nSan Jose") == "city / New York / San Jose"
  expect outline("base fare\n2\n3") == "base fare / #2 / #3"
}

test "a comma and a space separate cells, even if the names are numbers" {
  expect outline("2026, 2027\n1, 2") == "2026|2027 / #1|#2"
}

test "there may be no rows, or no text" {
  expect outline("price,city") == "price|city"
  expect read(" \n") == Sample {}
}

test "a row keeps its line, even after a blank one" {
  expect read("a,b\n\n1,2\n3,4").rows.map(row => row.line) == [3, 4]
}

test "a problem names its line" {
  expect outline("a,b\n1,2\n3") == "line 3: It has 1 value, but the header has 2."
  expect outline("a,a\n1,2") == "line 1: The header names a twice."
  expect outline("a,b\n1,\"2") == "line 2: A quote or a line break is out of place."
}

test "rows past the limit are refused, and never silently left out" {
  expect read("a,b" + "\n1,2".repeat(500)).rows.size == 500
  expect outline("a,b" + "\n1,2".repeat(501)) == "line 502: The page checks up to 500 rows."
}

test "every row has a cell for each field" (text: Text) {
  found = read(text) catch _ { return }
  expect found.rows.all(row => row.cells.size == found.fields.size)
}

table Entry  | content: Str | reads_as: Str {
  decimal    | "1.50"       | "#1.5"
  negative   | "-2"         | "#-2"
  blank      | ""           | "?"
  missing    | "NA"         | "?"
  words      | "New York"   | "New York"
  separators | "a, b; c\td" | "a, b; c\td"
  quotes     | `the "Loop"` | `the "Loop"`
  two_lines  | "up\ntown"   | "up\ntown"
}

data Written { first: Entry, second: Entry, has_gap_after: Bool, is_removed: Bool }

// Each row starts with its position, so that no two are alike.
fn table_text(rows: [Written], separator: Str, line_end: Str) -> Text {
  var text = ["id", "a", "b"].join(separator)
  for at, row in rows {
    cells = [row.first, row.second].map(entry => if entry is :separators | :quotes | :two_lines {
      "\"{entry.content.replace(`"`, `""`)}\""
    } else {
      "{entry.content}"
    })

    text.add("{line_end}{at}{separator}{cells.join(separator)}")
    if row.has_gap_after { text.add(line_end) }
  }

  text
}

test "a table reads back cell for cell, and removing rows leaves just the others" (
  rows: List<Written>,
) {
  text = table_text(rows, each(",", "\t", ";"), each("\n", "\r\n"))
  expected =
    List.filled_by(rows.size, at => " / #{at}|{rows[at].first.reads_as}|{rows[at].second.reads_as}")
  expect outline(text) == "id|a|b{expected.join("")}"

  found = read(text)
  positions = List.filled_by(rows.size, at => at)
  removed = positions.filter(at => rows[at].is_removed)
  kept = positions.filter(at => not rows[at].is_removed)
  shorter = found.text_without(text, removed.map(at => found.rows[at].line))
  expect outline(shorter) == "id|a|b{kept.map(at => expected[at]).join("")}"
}

test "each mark for a missing value is known, and a 0 or a word isn't one" {
  mark = each("", "NA", "<NA>", "NaN", "nan", "N/A", "n/a", "#N/A", "NULL", "null", ".")
  expect outline("a,b,c\n{mark},0,None") == "a|b|c / ?|#0|None"
}
