// The fields and then each row, with a # before each number.
fn outline(text: Str) -> Text {
  found = read(text) catch problem { return "line {problem.line}: {problem.message}" }
  rows = found.rows.map(row => " / {row.cells.map(cell => shown(cell)).join("|")}")
  "{found.fields.join("|")}{rows.join("")}"
}

fn shown(cell: Cell) -> Text {
  if cell.number is some(value) { return "#{value.full_text()}" }
  if cell.is_missing() { "?" } else { cell.text }
}

test "the usual layouts are all read" {
  text = each(
    "price,city\n1.50,Austin\nNA,Boston",
    "\u{feff}price, city\r\n1.5, \"Austin\"\r\n,Boston\r\n,\r\n",
    "price\tcity\n1.5\tAustin\n\tBoston\n",
    "price;city\n1,5;Austin\n;Boston",
    "\"\",\"price\",\"city\"\n\"1\",1.5,\"Austin\"\n\"2\",NA,\"Boston\"",
    "  price   city\n1   1.5 Austin\n2    NA Boston",
    "price city\n1.5 Austin\nNaN Boston",
  )

  expect outline(text) == "price|city / #1.5|Austin / ?|Boston"
}

test "a single field may have spaces in it" {
  expect outline("city\nNew York\nSan Jose") == "city / New York / San Jose"
  expect outline("base fare\n2\n3") == "base fare / #2 / #3"
}

test "there may be no rows, or no text" {
  expect outline("price,city") == "price|city"
  expect read(" \n") == Sample {}
}

test "a row keeps its line, even after a blank one" {
  expect read("a,b\n\n1,2\n3,4").rows.map(row => row.line) == [3, 4]
}

test "a problem names its line" {
  expect outline("a,b\n1,2\n3") == "line 3: It has 1 value, but the header has 2."
  expect outline("a,a\n1,2") == "line 1: The header names a twice."
  expect outline("a,b\n1,\"2") == "line 2: A quote or a line break is out of place."
}

test "rows past the limit are refused, and never silently left out" {
  expect read("a,b" + "\n1,2".repeat(500)).rows.size == 500
  expect outline("a,b" + "\n1,2".repeat(501)) == "line 502: The page checks up to 500 rows."
}

test "every row has a cell for each field" (text: Text) {
  found = read(text) catch _ { return }
  expect found.rows.all(row => row.cells.size == found.fields.size)
}
