import ./helpers { outline, shown }

test "the usual layouts are all read" {
  text = each(
    "price,city\n1.50,Austin\nNA,Boston",
    "\u{feff}price, city\r\n1.5, \"Austin\"\r\n,Boston\r\n,\r\n",
    "price\tcity\n1.5\tAustin\n\tBoston\n",
    "price;city\n1,5;Austin\n;Boston",
    "\"\",\"price\",\"city\"\n\"1\",1.5,\"Austin\"\n\"2\",NA,\"Boston\"",
    "  price   city\n1   1.5 Austin\n2    NA Boston",
    "price city\n1.5 Austin\nNaN Boston",
  )

  expect outline(text) == "price|city / #1.5|Austin / ?|Boston"
}

test "a single field may have spaces in it" {
  expect outline("city\nNew York\nSan Jose") == "city / New York / San Jose"
  expect outline("base fare\n2\n3") == "base fare / #2 / #3"
}

test "a comma and a space separate cells, even if the names are numbers" {
  expect outline("2026, 2027\n1, 2") == "2026|2027 / #1|#2"
}

test "there may be no rows, or no text" {
  expect outline("price,city") == "price|city"
  expect read(" \n") == Sample {}
}

test "a row keeps its line, even after a blank one" {
  expect read("a,b\n\n1,2\n3,4").rows.map(row => row.line) == [3, 4]
}

test "a problem names its line" {
  expect outline("a,b\n1,2\n3") == "line 3: It has 1 value, but the header has 2."
  expect outline("a,a\n1,2") == "line 1: The header names a twice."
  expect outline("a,b\n1,\"2") == "line 2: A quote or a line break is out of place."
}

test "rows past the limit are refused, and never silently left out" {
  expect read("a,b" + "\n1,2".repeat(500)).rows.size == 500
  expect outline("a,b" + "\n1,2".repeat(501)) == "line 502: The page checks up to 500 rows."
}

test "every row has a cell for each field" (text: Text) {
  found = read(text) catch _ { return }
  expect found.rows.all(row => row.cells.size == found.fields.size)
}

table Entry  | content: Str | reads_as: Str {
  decimal    | "1.50"       | "#1.5"
  negative   | "-2"         | "#-2"
  blank      | ""           | "?"
  missing    | "NA"         | "?"
  words      | "New York"   | "New York"
  separators | "a, b; c\td" | "a, b; c\td"
  quotes     | `the "Loop"` | `the "Loop"`
  two_lines  | "up\ntown"   | "up\ntown"
}

data Written { first: Entry, second: Entry, has_gap_after: Bool, is_removed: Bool }

// Each row starts with its position, so that no two are alike.
fn table_text(rows: [Written], separator: Str, line_end: Str) -> Text {
  var text = ["id", "a", "b"].join(separator)
  for at, row in rows {
    cells = [row.first, row.second].map(entry => if entry is :separators | :quotes | :two_lines {
      "\"{entry.content.replace(`"`, `""`)}\""
    } else {
      "{entry.content}"
    })

    text.add("{line_end}{at}{separator}{cells.join(separator)}")
    if row.has_gap_after { text.add(line_end) }
  }

  text
}

test "a table reads back cell for cell, and removing rows leaves just the others" (
  rows: List<Written>,
) {
  text = table_text(rows, each(",", "\t", ";"), each("\n", "\r\n"))
  expected =
    List.filled_by(rows.size, at => " / #{at}|{rows[at].first.reads_as}|{rows[at].second.reads_as}")
  expect outline(text) == "id|a|b{expected.join("")}"

  found = read(text)
  positions = List.filled_by(rows.size, at => at)
  removed = positions.filter(at => rows[at].is_removed)
  kept = positions.filter(at => not rows[at].is_removed)
  shorter = found.text_without(text, removed.map(at => found.rows[at].line))
  expect outline(shorter) == "id|a|b{kept.map(at => expected[at]).join("")}"
}

test "each mark for a missing value is known, and a 0 or a word isn't one" {
  mark = each("", "NA", "<NA>", "NaN", "nan", "N/A", "n/a", "#N/A", "NULL", "null", ".")
  expect outline("a,b,c\n{mark},0,None") == "a|b|c / ?|#0|None"
}

test "a mark between thousands isn't taken for a decimal mark" {
  (text, doubtful) = each(
    ("km;meters\n1,2;1.200\n3,5;3.500", "1.200"),
    ("km;meters\n1.2;1,200\n3.5;3,500", "1,200"),
    ("km\tmeters\n1,2\t1.200\n3,5\t3.500", "1.200"),
    ("trips;riders\n950;1.200", "1.200"),
  )

  expect outline(text)
    == "line 2: {doubtful} could mean 1.2 or 1200. Leave out any marks between thousands."
}

// A number as a spreadsheet shows it, with only the decimals that it needs.
fn spelled(thousandths: Int, decimal_mark: Str, thousands_mark: Str) -> Text {
  var digits = "{thousandths.abs() / 1000}", groups = ""
  while digits.size > 3 {
    groups = "{thousands_mark}{digits[digits.size - 3..]}{groups}"
    digits.truncate(digits.size - 3)
  }

  fraction = "0.{(thousandths.abs() % 1000).zero_pad(3)}".without_trailing_zeros()
  sign = if thousandths < 0 { "-" } else { "" }
  "{sign}{digits}{groups}{fraction[1..].replace(".", decimal_mark)}"
}

type Digits = Int where -9999 <= it <= 9999
type Zeros = Int where 0 <= it <= 5

test "whichever marks a sample uses, a number that's read is the one that was meant" (
  amounts: List<(Digits, Zeros)>,
) {
  (separator, decimal_mark) = (each(",", "\t", ";"), each(".", ","))
  thousands_mark = each("", if decimal_mark == "." { "," } else { "." })
  var meant = amounts.first_items(6).map(((digits, zeros)) => digits * 10.pow(zeros))

  // Nobody could tell that a sample has the unusual mark, unless a number such as 0.5 shows it.
  if (decimal_mark == ",") != (separator == ";") { meant.push(500) }
  lines = meant.map(amount => "\nx{separator}\"{spelled(amount, decimal_mark, thousands_mark)}\"")
  found = read("a{separator}b{lines.join("")}") catch _ {
    expect not thousands_mark.is_empty()
    return
  }

  for at, amount in meant {
    got = found.rows[at].cells[1].number
    if thousands_mark.is_empty() or got is not none { expect got == number.read("{amount}e-3") }
  }
}

table Style | before: Str | after: Str {
  bare      | ""          | ""
  dollars   | "$"         | ""
  euros     | "€"         | ""
  pounds    | "£"         | ""
  percent   | ""          | "%"
}

fn Style.around(self, digits: Str, is_minus_first: Bool) -> Text {
  if is_minus_first and digits.starts_with("-") { return "-{@before}{digits[1..]}{@after}" }
  "{@before}{digits}{@after}"
}

test "amounts in one unit are read as they were written, with every separator and mark" (
  amounts: List<(Digits, Zeros, Bool)>,
  style: Style,
) {
  (separator, decimal_mark) = (each(",", "\t", ";", " "), each(".", ","))
  quote = if separator == "," { "\"" } else { "" }

  // The first amount shows which mark is the decimal one.
  half: (Digits, Zeros, Bool) = (5, 2, false)
  meant = [half].list() + amounts.first_items(6)
  var text = "a{separator}b\nx{separator}NA", expected = "a|b / x|?"
  for (digits, zeros, is_minus_first) in meant {
    amount = digits * 10.pow(zeros)
    cell = style.around(spelled(amount, decimal_mark, ""), is_minus_first)
    text.add("\nx{separator}{quote}{cell}{quote}")
    expected.add(" / x|#{spelled(amount, ".", "")}")
  }

  expect outline(text) == expected
}

test "amounts in different units are never read as one field of numbers" {
  (one, other) = (each(Style.all), each(Style.all))
  found = read("a\n{one.around("8", false)}\nNA\n{other.around("-9", each(false, true))}")
  expect [0, 2].all(at => found.rows[at].cells[0].number is not none) == (one == other)
}

test "three decimals are read where the sample shows that they're decimals" {
  text = each("a,b\n0.5,1.609", "a;b\n0,5;1,609", "a;b\n0.5;1.609", "a;b\n0.5;1,609\n0,5;1,609")
  expect outline(text).ends_with("#0.5|#1.609")
}

test "marks between thousands in one number show what they are in another" {
  large = each("1.200,50", "€1.200,50", "1.200.000")
  expect outline("a\tb\n{large}\t1.200").starts_with("line 2: 1.200 could mean 1.2 or 1200.")
}

const numerals: List<Text> = ["950", "1,200", "1.200", "8,5", "8.125", "4.12", "$2,400", "NA"]

const lookalikes: List<Text> = [
  "5", "6,7", "4.12", "172.217.164.110", "1,200,000", "€1.200,50", "12,5%", "",
]

const non_numbers: List<Text> = ["10.0.0.1", "1,2,3", "4.12.1", "beta", "-", "8 €"]

type Pick = Int where 0 <= it <= 7

fn first_field(text: Str) -> List<Text> {
  found = read(text) catch problem { return ["line {problem.line}: {problem.message}"] }
  found.rows.map(row => shown(row.cells[0]))
}

test "a field with any text in it has no say in how another field is read" (
  drawn: List<(Pick, Pick)>,
  last: Pick,
) {
  separator = each(",", "\t", ";")
  pairs = drawn.first_items(4).map(((own, other)) => (numerals[own], lookalikes[other]))
    + [(numerals[last], each(non_numbers))]
  beside = pairs.map(((own, other)) => "\n\"{own}\"{separator}\"{other}\"")
  alone = pairs.map(((own, _)) => "\n\"{own}\"{separator}x")
  expect first_field("a{separator}b{beside.join("")}")
    == first_field("a{separator}b{alone.join("")}")
}
