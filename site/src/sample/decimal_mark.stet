// Settles whether a point or a comma marks the whole sample's decimals, and reads numbers by it.
import csv
import ./cells { Row }
import ./grid { Grid, Unreadable }
import ../numbers/amounts { Amount }
import ../numbers/marks { Mark }
import ../numbers/number { Number }

// `usual` is the mark that goes with the sample's separator.
pub type DecimalMark { chosen: Mark, usual: Mark }

// It's the usual mark, unless the sample plainly uses the other one and only that.
pub fn DecimalMark.new(table: Grid, separator: csv.Separator) -> DecimalMark {
  usual = if separator == ';' { Mark.comma } else { Mark.point }
  texts = digits_in_fields_of_numbers(table)
  shown = Mark.all.filter(mark => texts.any(text => mark.is_plainly_decimal_in(text)))
  DecimalMark { chosen: if shown is [only] { only } else { usual }, usual }
}

// Among addresses or lists, a value such as 172.217.164.110 or 6,7 only looks like a number.
fn digits_in_fields_of_numbers(table: Grid) -> List<Text> {
  var digits = List<Text>()
  for at in 0..table.fields.size {
    if table.rows.all(row => row.cells[at].content() != :word) {
      digits.append(table.rows.map(row => amounts.split(row.cells[at].text).digits))
    }
  }

  digits
}

// The mark, if it isn't the usual one.
pub fn DecimalMark.guess(self) -> Mark? {
  if @chosen == @usual { none } else { @chosen }
}

pub fn DecimalMark.number_in(self, amount: Amount) -> Number? {
  // Without a sign, such a number gets the whole sample refused.
  if amount.unit != :plain and @chosen.other().could_group_thousands(amount.digits) { return none }

  has_decimal_commas = @chosen == :comma or @usual == :comma
  number.read(if has_decimal_commas { amount.digits.replace(",", ".") } else { amount.digits })
}

// To read 1.200 as 1.2 where it means 1200 would make or hide a combination without a word.
pub fn DecimalMark.refuse_doubtful_numbers(self, rows: [Row]) fails Unreadable {
  other = @chosen.other()
  for row in rows {
    for cell in row.cells {
      amount = cell.number else continue
      if not other.could_group_thousands(cell.text) { continue }
      readings = "{amount.full_text()} or {cell.text.replace(other.written, "")}"
      message = "{cell.text} could mean {readings}. Leave out any marks between thousands."
      fail Unreadable { line: row.line, message }
    }
  }
}
