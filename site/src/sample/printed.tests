import ./helpers { outline }
import ./sample { Sample }

const advice_on_spaces = "Values with spaces need commas or tabs between them."

test "a space inside a value doesn't move each value into the field before it" {
  printed = """
     trips price  km         pickup_time
       412   8.5 3.2 2027-01-04 08:00:00
       365  11.0 8.1 2027-01-04 09:30:00
    """

  expect outline(printed) == "line 2: It has 5 values, but the header has 4. {advice_on_spaces}"
}

// A field or the labels, from the header down. It's at least as wide as its longest text, unless
// the table is ragged.
data Column { texts: List<Text>, is_to_left: Bool = false, least_width: Int = 0 }

fn typeset(columns: [Column], gap: Str, is_ragged: Bool = false) -> List<Text> {
  padded = columns.map(column => {
    longest = column.texts.map(text => text.size).max() else 0
    width = if is_ragged { 0 } else { max(longest, column.least_width) }
    column.texts.map(text => if column.is_to_left {
      text.pad_end(width)
    } else {
      text.pad_start(width)
    })
  })

  List.filled_by(padded[0].size, line => padded.map(texts => texts[line][..]).join(gap))
}

type Labels = unlabeled | counted | picked | named

// pandas counts rows from 0, and R from 1.
fn Labels.column(self, height: Size, from: Int) -> Column {
  labels: List<Text> = List.filled_by(height, row => match self {
    :unlabeled => ""
    :counted => "{from + row}"
    :picked => "{400 - 7 * (from + row)}"
    :named => "cab{from + row}"
  })

  Column { texts: under("", labels), is_to_left: true }
}

fn under(name: Text, values: [Text]) -> List<Text> { [name].list() + values }

table Place   | printed: Str {
  short       | "Rome"
  long        | "Philadelphia"
  two_words   | "San Jose"
  three_words | "Salt Lake City"
  moment      | "2027-01-04 08:00"
}

type Spacing = lined_up | indent_lost | single_spaces

// R and pandas set each field to the right, under its name. The first field counts the rows too.
fn rides_from(places: [Place], labels: Labels, spacing: Spacing) -> Text {
  height = places.size
  lines = typeset(
    [
      Column { ..labels.column(height, 0), least_width: if labels == :unlabeled { 0 } else { 5 } },
      Column { texts: under("ride", List.filled_by(height, at => "{at + 1}")) },
      Column { texts: under("pickup_place_name", places.map(place => "{place.printed}")) },
      Column { texts: under("km", List.filled_by(height, at => "{at}.5")), least_width: 4 },
    ],
    " ",
  )

  match spacing {
    :lined_up => lines.join("\n")
    :indent_lost => "{lines.join("\n").trim()}"
    :single_spaces => lines.map(line => line.words().list().join(" ")).join("\n")
  }
}

test "a printed table is read with each value in its own field, or not at all" (
  first: Place,
  others: List<Place>,
  labels: Labels,
  spacing: Spacing,
) {
  places = [first].list() + others.first_items(3)
  spaced = places.count(place => place.printed.has(' '))

  // This is the very text that R writes for another table, whose rows are labeled 1, 2 and so on.
  if labels == :unlabeled and spacing == :single_spaces and spaced == places.size { return }

  text = rides_from(places, labels, spacing)
  found = outline(text)
  is_clear = spaced == 0 and (spacing != :single_spaces or labels is :unlabeled | :counted)
  if not is_clear and found.starts_with("line ") { return }

  rows = List.filled_by(places.size, at => " / #{at + 1}|{places[at].printed}|#{at}.5")
  expect found == "ride|pickup_place_name|km{rows.join("")}"

  // Removing a row leaves a gap in the labels.
  for at in 0..rows.size {
    shorter = sample.read(text).text_without(text, [at + 2])
    expect outline(shorter) == "ride|pickup_place_name|km{(rows[..at] + rows[at + 1..]).join("")}"
  }
}

test "a printed table is refused at the line that has a space in a value" {
  printed = """
      trips price     city
    1   410   8.5   Austin
    2   380   9.0 New York
    3   350  11.0   Austin
    """

  expect outline(printed) == "line 3: It has 4 values, but the header has 3. {advice_on_spaces}"
}

test "a printed table is refused at its first row with too many or too few values" (
  before: List<Bool>,
  after: List<Place>,
  labels: Labels,
  spacing: Spacing,
) {
  // Such labels can't be told from values, so these tables are refused even with no faulty row.
  if spacing == :single_spaces and labels is :picked | :named { return }

  sound = ([true].list() + before.first_items(2)).map(is_short => if is_short {
    Place.short
  } else {
    Place.long
  })

  faulty = each(Place.two_words, Place.three_words, Place.moment)
  (earlier, later) = each((sound, after.first_items(2)), (List<Place>(), sound))
  count = faulty.printed.words().list().size + 2
  expect outline(rides_from(earlier + [faulty] + later, labels, spacing))
    == "line {earlier.size + 2}: It has {count} values, but the header has 3. {advice_on_spaces}"

  // R prints an empty text as nothing at all.
  if labels is :unlabeled | :counted and spacing != :single_spaces {
    gapped = rides_from(sound + [faulty], labels, spacing)
      .replace(faulty.printed, " ".repeat(faulty.printed.size))
    expect outline(gapped) == "line {sound.size + 2}: It has 2 values, but the header has 3."
  }
}

const spaced_name = """
     trips  fee  price pickup zone
  0    412    5    8.5     Airport
  1    365    5   11.0    Downtown
  2    448    5    9.0     Airport
  3    301    5   14.0     Midtown
  """

const empty_field = """
    trips price fee coupon
  1   412   8.5   5
  2   365  11.0   5
  3   448   9.0   5
  4   301  14.0   5
  """

test "labels aren't read as values where a name has a space, or a field is empty" {
  padded = empty_field.lines().map(line => line.pad_end(24)).join("\n")
  printed = each(spaced_name, empty_field, padded[..])

  // The header's indent is easily lost in copying.
  expect outline(each(printed, printed.trim()))
    == "line 1: It has more names than a row has values. Names with spaces, and empty fields, "
      + "need commas or tabs between them."
}

test "with a name for each field, those tables are read, with or without their labels" {
  expect outline(spaced_name.replace("pickup zone", "pickup_zone"))
    .starts_with("trips|fee|price|pickup_zone / #412|#5|#8.5|Airport / #365|#5|#11|Downtown")

  expected = "trips|price|fee / #412|#8.5|#5 / #365|#11|#5 / #448|#9|#5 / #301|#14|#5"
  expect outline(empty_field.replace(" coupon", "")) == expected

  indent = each("    ", "   ", "")
  rows = empty_field.lines()[1..].map(line => "{indent}{line[4..]}")
  expect outline("  trips price fee\n{rows.join("\n")}") == expected
}

table Heading | written: Str {
  letter      | "x"
  word        | "price"
  long        | "pickup_place"
  two_words   | "pickup zone"
  three_words | "km to go"
}

table Filling | on_even_rows: Str | on_odd_rows: Str {
  digits      | "5"               | "7"
  decimals    | "8.5"             | "11.25"
  hundreds    | "412"             | "365"
  places      | "Rome"            | "Philadelphia"
  nothing     | ""                | ""
}

data Field { heading: Heading, filling: Filling }

type Setting = to_right | to_left | text_to_left | ragged

fn Field.texts(self, at: Int, height: Size) -> List<Text> {
  values = List.filled_by(height, row => "{[@filling.on_even_rows, @filling.on_odd_rows][row % 2]}")
  under("{@heading.written}{at}", values)
}

fn columns_of(fields: [Field], height: Size, setting: Setting) -> List<Column> {
  List.filled_by(fields.size, at => Column {
    texts: fields[at].texts(at, height),
    is_to_left: setting == :to_left or (setting == :text_to_left and fields[at].filling == :places),
  })
}

fn is_read_rightly(found: Sample, fields: [Field], height: Size) -> Bool {
  List.filled_by(
    found.fields.size,
    at => [found.fields[at]].list() + found.rows.map(row => row.cells[at].text),
  ) == List.filled_by(fields.size, at => fields[at].texts(at, height))
}

type Height = Int where 1 <= it <= 4

test "whatever its names and empty fields, a labeled table is read rightly or gets the advice" (
  first: Heading,
  others: List<Field>,
  height: Height,
) {
  var fields = others.first_items(4).list()
  fields.insert(each(0, fields.size), Field { heading: first, filling: :hundreds })
  labels = each(Labels.counted, Labels.picked, Labels.named).column(height, 1)
  setting = each(Setting.to_right, Setting.to_left, Setting.text_to_left)
  lines = typeset([labels].list() + columns_of(fields, height, setting), each(" ", "  "))

  // Under a header of one word, each line is one value, which may have spaces.
  if not lines[0].trim().has(' ') { return }
  text = each(lines, lines.map(line => "{line.trim_end()}")).join("\n")
  found = sample.read(text) catch problem {
    expect problem.message.ends_with("need commas or tabs between them.")
    return
  }

  expect is_read_rightly(found, fields, height)
}

type UpToThree = Int where 0 <= it <= 3

test "a table with no labels, and a word for each name and value, is read however it's spaced" (
  drawn: List<(UpToThree, UpToThree)>,
  height: Height,
) {
  fields = (drawn.first_items(4) + [(0, 0), (1, 2)]).map(((name, value)) => Field {
    heading: Heading.all[name % 3],
    filling: Filling.all[value],
  })

  (setting, gap) = (each(Setting.all), each(" ", "  ", "    "))
  text = typeset(columns_of(fields, height, setting), gap, is_ragged: setting == :ragged).join("\n")
  expect is_read_rightly(sample.read(each(text[..], text.trim())), fields, height)
}

test "a tab in a row parts its values, but isn't taken for padding" {
  expect outline("trips price\n412\t8.5") == "trips|price / #412|#8.5"
  expect outline("  a b\n1 2 3\n2\t4 5") == "a|b / #2|#3 / #4|#5"
  expect outline("  a b\n1 2").starts_with("line 1: It has more names than a row has values.")
  expect outline("  a b\n1\t2") == "a|b / #1|#2"
}
