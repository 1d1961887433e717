// Cuts up a table as R and pandas print it, with spaces between its values, and often a label
// before each row. A name or a value may have a space in it too, so counting a row's words doesn't
// show whether it has a label. Where they stand shows more.
import ./grid { Grid, Record, Unreadable }

const whitespace = ascii_set_where(c => c.is_space())
const spaces = ascii_set(" ")

data Line { number: Int, text: Str }

// This counts characters from the start of the line, and `end` is just past the word.
data Word { text: Str, start: Int, end: Int }

// This is none if each line is just one value, which may have spaces in it.
pub fn read(text: Str) -> Grid? fails Unreadable {
  var lines = List<Line>()
  for index, line in text.lines() {
    if not line.is_blank() { lines.push(Line { number: index + 1, text: line }) }
  }

  header = try lines.first()

  // This refusal goes by how words are padded with spaces, so a tab doesn't end a word here.
  if has_spare_names(lines.map(line => words_in(line.text, spaces))) {
    fail Unreadable {
      line: header.number,
      message: "It has more names than a row has values. Names with spaces, and empty fields, "
        + "need commas or tabs between them.",
    }
  }

  words = lines.map(line => words_in(line.text, whitespace))
  (names, rows) = (words[0], words[1..])
  if names.size < 2 or (rows.first() is some(first) and first.size < names.size) { return none }

  is_labeled = are_extra_words_labels(rows, names)
  records = List.filled_by(lines.size, at => {
    values = if is_labeled and at > 0 { words[at][1..] } else { words[at][..] }
    Record { line: lines[at].number, texts: values.map(word => "{word.text}") }
  })

  grid.of(records, advice_on_extra_values: " Values with spaces need commas or tabs between them.")
}

fn words_in(line: Str, gaps: AsciiSet) -> List<Word> {
  var words = List<Word>(), start = 0
  for text in line.split_in(gaps) {
    end = start + text.char_count()
    if end > start { words.push(Word { text, start, end }) }
    start = end + 1
  }

  words
}

// A row's extra word may be its label, or half of a value such as San Jose. Labels show themselves
// by leaving each value under a name, or by counting the rows without being under one.
fn are_extra_words_labels(rows: [List<Word>], names: [Word]) -> Bool {
  if rows.all(row => row.size <= names.size) { return false }

  // A row of another length gets the table refused, but the labels decide which row is to blame.
  fitting = rows.filter(row => row.size == names.size + 1)
  is_lined_up = not fitting.is_empty() and fitting.all(row => ends_under_names(row, names))
  if rows.any(row => row.size <= names.size) { return is_lined_up and are_counted(rows) }

  starts_under_a_name = rows.all(row => row[0].ends_under(names[0], indent_to_fit(row, names)))
  is_lined_up or (not starts_under_a_name and are_counted(rows))
}

// Each word after the row's first ends where its own name does.
fn ends_under_names(row: [Word], names: [Word]) -> Bool {
  indent = indent_to_fit(row, names)
  for at, name in names {
    if not row[at + 1].ends_under(name, indent) { return false }
  }

  true
}

// A header's indent is easily lost in copying. This one makes it end where the row does.
fn indent_to_fit(row: [Word], names: [Word]) -> Int {
  row[row.size - 1].end - names[names.size - 1].end
}

// The count may skip, since rows get removed.
fn are_counted(rows: [List<Word>]) -> Bool {
  labels = rows.filter_map(row => row[0].text.parse_digits(10))
  labels.size == rows.size and labels == Set.of(labels).keys().sorted()
}

// True if the rows have labels, and fewer values than the header has words. That happens if a name
// has a space, or a field is empty on every row, and each label would then be taken for a value.
fn has_spare_names(lines: [List<Word>]) -> Bool {
  (names, rows) = (lines[0], lines[1..])
  if rows.is_empty() or not rows.all(row => 2 <= row.size <= names.size) { return false }
  if fit_with_labels(rows, names, 0) { return true }

  // The header may have lost its indent, so others are tried. One of them may fit by chance, which
  // is why this also takes three values, padding, and no fit without labels.
  reach = max(names[names.size - 1].end, rows[0][1].end)
  indents = List.filled_by(2 * reach, step => step - reach)
  rows.all(row => row.size > 3)
    and is_padded(rows)
    and indents.any(indent => fit_with_labels(rows, names, indent))
    and not indents.any(indent => fit_without_labels(rows, names, indent))
}

// Each row's first word is to the left of every name, and each of its others is under one.
fn fit_with_labels(rows: [List<Word>], names: [Word], indent: Int) -> Bool {
  rows.all(
    row => row[0].end < names[0].start + indent
      and row[1..].all(word => names.any(name => word.is_under(name, indent)))
  )
}

fn fit_without_labels(rows: [List<Word>], names: [Word], indent: Int) -> Bool {
  for row in rows {
    for at, word in row {
      if not word.is_under(names[at], indent) { return false }
    }
  }

  true
}

fn is_padded(rows: [List<Word>]) -> Bool {
  gaps = rows.flat_map(row => List.filled_by(row.size - 1, at => row[at + 1].start - row[at].end))
  gaps.min() != gaps.max()
}

// A field may be set to the left or to the right.
fn Word.is_under(self, name: Word, indent: Int) -> Bool {
  @start == name.start + indent or @ends_under(name, indent)
}

fn Word.ends_under(self, name: Word, indent: Int) -> Bool { @end == name.end + indent }
