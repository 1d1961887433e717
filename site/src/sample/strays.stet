// Finds the text that has strayed among numbers, for two purposes. In an outcome, each stray is a
// hole, so all of them count, however many there are. In a term, text just makes a category, so the
// card names one stray, and only if a category would come as a surprise.
import ./cells { Cell, Content }
import ./sample { Sample }
import ./stray_rules { has_word, has_written_number }
import ../numbers/amounts
import ../numbers/marks

// All the strays in a field, by the positions of their rows.
pub fn all_in(table: Sample, field: Str) -> Map<Int, Text> {
  claim if table.rows.any(row => has_written_number(table, row, field)) {
    every at, row in table.rows { result.has(at) or not has_word(table, row, field) }
  }

  contents = table.rows.map(row => table.cell(row, field)?.content() else Content.missing)
  blamed = to_blame(contents)
  is_among_numbers = if blamed == :word {
    contents.has(:number) or contents.has(:unread_number)
  } else {
    contents.has(:number) and table.notation(field) == :plain
  }

  var found = Map<Int, Text>()
  if not is_among_numbers { return found }
  for at, row in table.rows {
    if contents[at] != blamed { continue }
    cell = table.cell(row, field) else continue

    // Marks between thousands have a message of their own.
    if not marks.groups_thousands(amounts.split(cell.text).digits) { found[at] = cell.text }
  }

  found
}

// The first stray among a variable's cells, if they were probably meant to be numbers. That's if
// most of them seem so, or any has a unit's sign.
pub fn first_surprise(values: [Cell?]) -> Text? {
  present = values.filter_map(cell => cell)
  texts = present.filter(cell => cell.number is none)
  meant_as_text = texts.count(cell => not amounts.seems_meant_as_number(cell.text))
  is_surprise = meant_as_text * 2 < present.size
    or present.any(cell => amounts.has_digit_and_unit_sign(cell.text))
  if not is_surprise { return none }

  contents = texts.map(cell => cell.content())
  texts[try contents.find(to_blame(contents))].text
}

// A word can keep an 8,5 beside it from being read, so words take the blame first.
fn to_blame(contents: [Content]) -> Content {
  if contents.has(:word) { :word } else { :unread_number }
}
