// The fields and then each row, with a # before each number.
fn outline(text: Str) -> Text {
  found = read(text) catch problem { return "line {problem.line}: {problem.message}" }
  rows = found.rows.map(row => " / {row.cells.map(cell => shown(cell)).join("|")}")
  "{found.fields.join("|")}{rows.join("")}"
}

fn shown(cell: Cell) -> Text {
  if cell.number is some(value) { return "#{value.full_text()}" }
  if cell.is_missing() { "?" } else { cell.text }
}

test "the usual layouts are all read" {
  text = each(
    "price,city\n1.50,Austin\nNA,Boston",
    "\u{feff}price, city\r\n1.5, \"Austin\"\r\n,Boston\r\n,\r\n",
    "price\tcity\n1.5\tAustin\n\tBoston\n",
    "price;city\n1,5;Austin\n;Boston",
    "\"\",\"price\",\"city\"\n\"1\",1.5,\"Austin\"\n\"2\",NA,\"Boston\"",
    "  price   city\n1   1.5 Austin\n2    NA Boston",
    "price city\n1.5 Austin\nNaN Boston",
  )

  expect outline(text) == "price|city / #1.5|Austin / ?|Boston"
}

test "a single field may have spaces in it" {
  expect outline("city\nNew York\nSan Jose") == "city / New York / San Jose"
  expect outline("base fare\n2\n3") == "base fare / #2 / #3"
}

test "a comma and a space separate cells, even if the names are numbers" {
  expect outline("2026, 2027\n1, 2") == "2026|2027 / #1|#2"
}

test "there may be no rows, or no text" {
  expect outline("price,city") == "price|city"
  expect read(" \n") == Sample {}
}

test "a row keeps its line, even after a blank one" {
  expect read("a,b\n\n1,2\n3,4").rows.map(row => row.line) == [3, 4]
}

test "a problem names its line" {
  expect outline("a,b\n1,2\n3") == "line 3: It has 1 value, but the header has 2."
  expect outline("a,a\n1,2") == "line 1: The header names a twice."
  expect outline("a,b\n1,\"2") == "line 2: A quote or a line break is out of place."
}

test "rows past the limit are refused, and never silently left out" {
  expect read("a,b" + "\n1,2".repeat(500)).rows.size == 500
  expect outline("a,b" + "\n1,2".repeat(501)) == "line 502: The page checks up to 500 rows."
}

test "every row has a cell for each field" (text: Text) {
  found = read(text) catch _ { return }
  expect found.rows.all(row => row.cells.size == found.fields.size)
}

table Entry  | content: Str | reads_as: Str {
  decimal    | "1.50"       | "#1.5"
  negative   | "-2"         | "#-2"
  blank      | ""           | "?"
  missing    | "NA"         | "?"
  words      | "New York"   | "New York"
  separators | "a, b; c\td" | "a, b; c\td"
  quotes     | `the "Loop"` | `the "Loop"`
  two_lines  | "up\ntown"   | "up\ntown"
}

data Written { first: Entry, second: Entry, has_gap_after: Bool, is_removed: Bool }

// Each row starts with its position, so that no two are alike.
fn table_text(rows: [Written], separator: Str, line_end: Str) -> Text {
  var text = ["id", "a", "b"].join(separator)
  for at, row in rows {
    cells = [row.first, row.second].map(entry => if entry is :separators | :quotes | :two_lines {
      "\"{entry.content.replace(`"`, `""`)}\""
    } else {
      "{entry.content}"
    })

    text.add("{line_end}{at}{separator}{cells.join(separator)}")
    if row.has_gap_after { text.add(line_end) }
  }

  text
}

test "a table reads back cell for cell, and removing rows leaves just the others" (
  rows: List<Written>,
) {
  text = table_text(rows, each(",", "\t", ";"), each("\n", "\r\n"))
  expected =
    List.filled_by(rows.size, at => " / #{at}|{rows[at].first.reads_as}|{rows[at].second.reads_as}")
  expect outline(text) == "id|a|b{expected.join("")}"

  found = read(text)
  positions = List.filled_by(rows.size, at => at)
  removed = positions.filter(at => rows[at].is_removed)
  kept = positions.filter(at => not rows[at].is_removed)
  shorter = found.text_without(text, removed.map(at => found.rows[at].line))
  expect outline(shorter) == "id|a|b{kept.map(at => expected[at]).join("")}"
}

test "each mark for a missing value is known, and a 0 or a word isn't one" {
  mark = each("", "NA", "<NA>", "NaN", "nan", "N/A", "n/a", "#N/A", "NULL", "null", ".")
  expect outline("a,b,c\n{mark},0,None") == "a|b|c / ?|#0|None"
}

test "a mark between thousands isn't taken for a decimal mark" {
  (text, doubtful) = each(
    ("km;meters\n1,2;1.200\n3,5;3.500", "1.200"),
    ("km;meters\n1.2;1,200\n3.5;3,500", "1,200"),
    ("km\tmeters\n1,2\t1.200\n3,5\t3.500", "1.200"),
    ("trips;riders\n950;1.200", "1.200"),
  )

  expect outline(text)
    == "line 2: {doubtful} could mean 1.2 or 1200. Leave out any marks between thousands."
}

// A number as a spreadsheet shows it, with only the decimals that it needs.
fn spelled(thousandths: Int, decimal_mark: Str, thousands_mark: Str) -> Text {
  var digits = "{thousandths.abs() / 1000}", groups = ""
  while digits.size > 3 {
    groups = "{thousands_mark}{digits[digits.size - 3..]}{groups}"
    digits.truncate(digits.size - 3)
  }

  fraction = "0.{(thousandths.abs() % 1000).zero_pad(3)}".without_trailing_zeros()
  sign = if thousandths < 0 { "-" } else { "" }
  "{sign}{digits}{groups}{fraction[1..].replace(".", decimal_mark)}"
}

type Digits = Int where -9999 <= it <= 9999
type Zeros = Int where 0 <= it <= 5

test "whichever marks a sample uses, a number that's read is the one that was meant" (
  amounts: List<(Digits, Zeros)>,
) {
  (separator, decimal_mark) = (each(",", "\t", ";"), each(".", ","))
  thousands_mark = each("", if decimal_mark == "." { "," } else { "." })
  var meant = amounts.first_items(6).map(((digits, zeros)) => digits * 10.pow(zeros))

  // Nobody could tell that a sample has the unusual mark, unless a number such as 0.5 shows it.
  if (decimal_mark == ",") != (separator == ";") { meant.push(500) }
  lines = meant.map(amount => "\nx{separator}\"{spelled(amount, decimal_mark, thousands_mark)}\"")
  found = read("a{separator}b{lines.join("")}") catch _ {
    expect not thousands_mark.is_empty()
    return
  }

  for at, amount in meant {
    got = found.rows[at].cells[1].number
    if thousands_mark.is_empty() or got is not none { expect got == number.read("{amount}e-3") }
  }
}

table Style | before: Str | after: Str {
  bare      | ""          | ""
  dollars   | "$"         | ""
  euros     | "€"         | ""
  pounds    | "£"         | ""
  percent   | ""          | "%"
}

fn Style.around(self, digits: Str, is_minus_first: Bool) -> Text {
  if is_minus_first and digits.starts_with("-") { return "-{@before}{digits[1..]}{@after}" }
  "{@before}{digits}{@after}"
}

test "amounts in one unit are read as they were written, with every separator and mark" (
  amounts: List<(Digits, Zeros, Bool)>,
  style: Style,
) {
  (separator, decimal_mark) = (each(",", "\t", ";", " "), each(".", ","))
  quote = if separator == "," { "\"" } else { "" }

  // The first amount shows which mark is the decimal one.
  half: (Digits, Zeros, Bool) = (5, 2, false)
  meant = [half].list() + amounts.first_items(6)
  var text = "a{separator}b\nx{separator}NA", expected = "a|b / x|?"
  for (digits, zeros, is_minus_first) in meant {
    amount = digits * 10.pow(zeros)
    cell = style.around(spelled(amount, decimal_mark, ""), is_minus_first)
    text.add("\nx{separator}{quote}{cell}{quote}")
    expected.add(" / x|#{spelled(amount, ".", "")}")
  }

  expect outline(text) == expected
}

test "amounts in different units are never read as one field of numbers" {
  (one, other) = (each(Style.all), each(Style.all))
  found = read("a\n{one.around("8", false)}\nNA\n{other.around("-9", each(false, true))}")
  expect [0, 2].all(at => found.rows[at].cells[0].number is not none) == (one == other)
}

test "three decimals are read where the sample shows that they're decimals" {
  text = each("a,b\n0.5,1.609", "a;b\n0,5;1,609", "a;b\n0.5;1.609", "a;b\n0.5;1,609\n0,5;1,609")
  expect outline(text).ends_with("#0.5|#1.609")
}

test "a space inside a value doesn't move each value into the field before it" {
  printed = """
     trips price  km         pickup_time
       412   8.5 3.2 2027-01-04 08:00:00
       365  11.0 8.1 2027-01-04 09:30:00
    """

  expect outline(printed) == "line 2: It has 5 values, but the header has 4. {advice_on_spaces}"
}

table Place   | printed: Str {
  short       | "Rome"
  long        | "Philadelphia"
  two_words   | "San Jose"
  three_words | "Salt Lake City"
  moment      | "2027-01-04 08:00"
}

type Labels = unlabeled | counted | picked | named
type Spacing = lined_up | indent_lost | single_spaces

// R and pandas set each field to the right, under its name. The first field counts the rows too.
fn console_text(places: [Place], labels: Labels, spacing: Spacing) -> Text {
  var lines: List<Text> = [
    "{if labels == :unlabeled { "" } else { "     " }} ride pickup_place_name   km",
  ]
  for at, place in places {
    label: Text = match labels {
      :unlabeled => ""
      :counted => "{at}".pad_end(5)
      :picked => "{400 - 7 * at}".pad_end(5)
      :named => "cab{at}".pad_end(5)
    }

    lines.push("{label}{"{at + 1}".pad_start(5)}{place.printed.pad_start(18)}  {at}.5")
  }

  match spacing {
    :lined_up => lines.join("\n")
    :indent_lost => "{lines.join("\n").trim()}"
    :single_spaces => lines.map(line => line.words().list().join(" ")).join("\n")
  }
}

test "a printed table is read with each value in its own field, or not at all" (
  first: Place,
  others: List<Place>,
  labels: Labels,
  spacing: Spacing,
) {
  places = [first].list() + others.first_items(3)
  spaced = places.count(place => place.printed.has(' '))

  // This is the very text that R writes for another table, whose rows are labeled 1, 2 and so on.
  if labels == :unlabeled and spacing == :single_spaces and spaced == places.size { return }

  text = console_text(places, labels, spacing)
  found = outline(text)
  is_clear = spaced == 0 and (spacing != :single_spaces or labels is :unlabeled | :counted)
  if not is_clear and found.starts_with("line ") { return }

  rows = List.filled_by(places.size, at => " / #{at + 1}|{places[at].printed}|#{at}.5")
  expect found == "ride|pickup_place_name|km{rows.join("")}"

  // Removing a row leaves a gap in the labels.
  for at in 0..rows.size {
    shorter = read(text).text_without(text, [at + 2])
    expect outline(shorter) == "ride|pickup_place_name|km{(rows[..at] + rows[at + 1..]).join("")}"
  }
}

test "marks between thousands in one number show what they are in another" {
  large = each("1.200,50", "€1.200,50", "1.200.000")
  expect outline("a\tb\n{large}\t1.200").starts_with("line 2: 1.200 could mean 1.2 or 1200.")
}

const advice_on_spaces = "Values with spaces need commas or tabs between them."

test "a printed table is refused at the line that has a space in a value" {
  printed = """
      trips price     city
    1   410   8.5   Austin
    2   380   9.0 New York
    3   350  11.0   Austin
    """

  expect outline(printed) == "line 3: It has 4 values, but the header has 3. {advice_on_spaces}"
}

test "a printed table is refused at its first row with too many or too few values" (
  before: List<Bool>,
  after: List<Place>,
  labels: Labels,
  spacing: Spacing,
) {
  // Such labels can't be told from values, so these tables are refused even with no faulty row.
  if spacing == :single_spaces and labels is :picked | :named { return }

  sound = ([true].list() + before.first_items(2)).map(is_short => if is_short {
    Place.short
  } else {
    Place.long
  })

  faulty = each(Place.two_words, Place.three_words, Place.moment)
  (earlier, later) = each((sound, after.first_items(2)), (List<Place>(), sound))
  count = faulty.printed.words().list().size + 2
  expect outline(console_text(earlier + [faulty] + later, labels, spacing))
    == "line {earlier.size + 2}: It has {count} values, but the header has 3. {advice_on_spaces}"

  // R prints an empty text as nothing at all.
  if labels is :unlabeled | :counted and spacing != :single_spaces {
    gapped = console_text(sound + [faulty], labels, spacing)
      .replace(faulty.printed, " ".repeat(faulty.printed.size))
    expect outline(gapped) == "line {sound.size + 2}: It has 2 values, but the header has 3."
  }
}

const spaced_name = """
     trips  fee  price pickup zone
  0    412    5    8.5     Airport
  1    365    5   11.0    Downtown
  2    448    5    9.0     Airport
  3    301    5   14.0     Midtown
  """

const empty_field = """
    trips price fee coupon
  1   412   8.5   5
  2   365  11.0   5
  3   448   9.0   5
  4   301  14.0   5
  """

test "labels aren't read as values where a name has a space, or a field is empty" {
  padded = empty_field.lines().map(line => line.pad_end(24)).join("\n")
  printed = each(spaced_name, empty_field, padded[..])

  // The header's indent is easily lost in copying.
  expect outline(each(printed, printed.trim()))
    == "line 1: It has more names than a row has values. Names with spaces, and empty fields, "
      + "need commas or tabs between them."
}

test "with a name for each field, those tables are read, with or without their labels" {
  expect outline(spaced_name.replace("pickup zone", "pickup_zone"))
    .starts_with("trips|fee|price|pickup_zone / #412|#5|#8.5|Airport / #365|#5|#11|Downtown")

  expected = "trips|price|fee / #412|#8.5|#5 / #365|#11|#5 / #448|#9|#5 / #301|#14|#5"
  expect outline(empty_field.replace(" coupon", "")) == expected

  indent = each("    ", "   ", "")
  rows = empty_field.lines()[1..].map(line => "{indent}{line[4..]}")
  expect outline("  trips price fee\n{rows.join("\n")}") == expected
}

table Heading | written: Str {
  letter      | "x"
  word        | "price"
  long        | "pickup_place"
  two_words   | "pickup zone"
  three_words | "km to go"
}

table Filling | on_even_rows: Str | on_odd_rows: Str {
  digits      | "5"               | "7"
  decimals    | "8.5"             | "11.25"
  hundreds    | "412"             | "365"
  places      | "Rome"            | "Philadelphia"
  nothing     | ""                | ""
}

data Field { heading: Heading, filling: Filling }

// Each field is as wide as its longest text, unless the table is ragged.
type Setting = to_right | to_left | text_to_left | ragged

fn Field.texts(self, at: Int, height: Size) -> List<Text> {
  values = List.filled_by(height, row => "{[@filling.on_even_rows, @filling.on_odd_rows][row % 2]}")
  ["{@heading.written}{at}"].list() + values
}

fn typeset(
  fields: [Field],
  height: Size,
  labels: Labels,
  setting: Setting,
  gap: Str,
) -> List<Text> {
  var lines = List.filled_by(height + 1, line => match labels {
    :unlabeled => ""
    :counted => "{if line == 0 { " " } else { "{line}" }}{gap}"
    :picked => "{if line == 0 { "   " } else { "{400 - 7 * line}" }}{gap}"
    :named => "{if line == 0 { "    " } else { "cab{line}" }}{gap}"
  })

  for at, field in fields {
    texts = field.texts(at, height)
    width = if setting == :ragged { 0 } else { texts.map(text => text.size).max() else 0 }
    is_to_left = setting == :to_left or (setting == :text_to_left and field.filling == :places)
    for line, text in texts {
      if at > 0 { lines[line].add(gap) }
      lines[line].add(if is_to_left { text.pad_end(width) } else { text.pad_start(width) })
    }
  }

  lines
}

fn is_read_rightly(found: Sample, fields: [Field], height: Size) -> Bool {
  List.filled_by(
    found.fields.size,
    at => [found.fields[at]].list() + found.rows.map(row => row.cells[at].text),
  ) == List.filled_by(fields.size, at => fields[at].texts(at, height))
}

type Height = Int where 1 <= it <= 4

test "whatever its names and empty fields, a labeled table is read rightly or gets the advice" (
  first: Heading,
  others: List<Field>,
  height: Height,
) {
  var fields = others.first_items(4).list()
  fields.insert(each(0, fields.size), Field { heading: first, filling: :hundreds })
  lines = typeset(
    fields,
    height,
    each(Labels.counted, Labels.picked, Labels.named),
    each(Setting.to_right, Setting.to_left, Setting.text_to_left),
    each(" ", "  "),
  )

  // Under a header of one word, each line is one value, which may have spaces.
  if not lines[0].trim().has(' ') { return }
  text = each(lines, lines.map(line => "{line.trim_end()}")).join("\n")
  found = read(text) catch problem {
    expect problem.message.ends_with("need commas or tabs between them.")
    return
  }

  expect is_read_rightly(found, fields, height)
}

test "a table with no labels, and a word for each name and value, is read however it's spaced" (
  drawn: List<(Few, Few)>,
  height: Height,
) {
  fields = (drawn.first_items(4) + [(0, 0), (1, 2)]).map(((name, value)) => Field {
    heading: Heading.all[name % 3],
    filling: Filling.all[value],
  })

  text = typeset(fields, height, :unlabeled, each(Setting.all), each(" ", "  ", "    ")).join("\n")
  expect is_read_rightly(read(each(text[..], text.trim())), fields, height)
}

type Few = Int where 0 <= it <= 3

const numerals: List<Text> = ["950", "1,200", "1.200", "8,5", "8.125", "4.12", "$2,400", "NA"]

const lookalikes: List<Text> = [
  "5", "6,7", "4.12", "172.217.164.110", "1,200,000", "€1.200,50", "12,5%", "",
]

const non_numbers: List<Text> = ["10.0.0.1", "1,2,3", "4.12.1", "beta", "-", "8 €"]

type Pick = Int where 0 <= it <= 7

fn first_field(text: Str) -> List<Text> {
  found = read(text) catch problem { return ["line {problem.line}: {problem.message}"] }
  found.rows.map(row => shown(row.cells[0]))
}

test "a field with any text in it has no say in how another field is read" (
  drawn: List<(Pick, Pick)>,
  last: Pick,
) {
  separator = each(",", "\t", ";")
  pairs = drawn.first_items(4).map(((own, other)) => (numerals[own], lookalikes[other]))
    + [(numerals[last], each(non_numbers))]
  beside = pairs.map(((own, other)) => "\n\"{own}\"{separator}\"{other}\"")
  alone = pairs.map(((own, _)) => "\n\"{own}\"{separator}x")
  expect first_field("a{separator}b{beside.join("")}")
    == first_field("a{separator}b{alone.join("")}")
}
