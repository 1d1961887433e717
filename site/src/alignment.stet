// A printed table's header has a word too many if a name has a space, or a field is empty on every
// row. Counting words would then take each row's label for a value. Where they stand shows more.

// This counts characters from the start of the line, and `end` is just past the word.
data Word { start: Int, end: Int }

// True if the rows have labels, and fewer values than the header has words.
pub fn has_spare_names(text: Str) -> Bool {
  lines = text.lines().filter(line => not line.is_blank()).map(line => words_of(line))
  if lines.size < 2 { return false }
  (names, rows) = (lines[0], lines[1..])
  if not rows.all(row => 2 <= row.size <= names.size) { return false }
  if are_labeled(rows, names, 0) { return true }

  // A header's indent is easily lost in copying, so other indents are tried. One of them may fit by
  // chance, which is why this also takes three values, padding, and no fit without labels.
  reach = max(names[names.size - 1].end, rows[0][1].end)
  indents = List.filled_by(2 * reach, step => step - reach)
  rows.all(row => row.size > 3)
    and is_padded(rows)
    and indents.any(indent => are_labeled(rows, names, indent))
    and not indents.any(indent => are_unlabeled(rows, names, indent))
}

// Each row's first word is to the left of every name, and each of its others is under one.
fn are_labeled(rows: [List<Word>], names: [Word], indent: Int) -> Bool {
  rows.all(
    row => row[0].end < names[0].start + indent
      and row[1..].all(word => names.any(name => word.is_under(name, indent)))
  )
}

fn are_unlabeled(rows: [List<Word>], names: [Word], indent: Int) -> Bool {
  for row in rows {
    for at, word in row {
      if not word.is_under(names[at], indent) { return false }
    }
  }

  true
}

// A field may be set to the left or to the right.
fn Word.is_under(self, name: Word, indent: Int) -> Bool {
  @start == name.start + indent or @end == name.end + indent
}

fn is_padded(rows: [List<Word>]) -> Bool {
  gaps = rows.flat_map(row => List.filled_by(row.size - 1, at => row[at + 1].start - row[at].end))
  gaps.min() != gaps.max()
}

fn words_of(line: Str) -> List<Word> {
  var words = List<Word>(), start = 0
  for piece in line.split(' ') {
    end = start + piece.char_count()
    if end > start { words.push(Word { start, end }) }
    start = end + 1
  }

  words
}
