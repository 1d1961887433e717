// Reads a field's cells as numbers, and notes how they're written.
import ./cells { Cell, Row }
import ./decimal_mark { DecimalMark }
import ../numbers/amounts { Unit }
import ../numbers/marks

// How a field's numbers are written. There's one of these for each field.
pub type Notation =
  // They have no sign, or some of the field's values aren't numbers at all.
  | plain
  // They all have this unit's sign, which is left off.
  | signed(Unit, example: Cell)
  // These two values are in different units, so no sign is left off.
  | mixed(Text, Text)
  // They'd all be numbers but for marks between thousands, as in this one.
  | marked_thousands(line: Int, text: Text)

// Gives a number to each of a field's cells that holds one.
pub fn read_field(edit rows: List<Row>, at: Int, mark: DecimalMark) -> Notation {
  var first_in_unit = Map<Unit, Cell>(), has_other_text = false
  var first_with_thousands: Notation? = none
  for edit row in rows {
    edit cell = row.cells[at]
    amount = amounts.split(cell.text)
    cell.number = mark.number_in(amount)
    if cell.is_missing() { continue }
    if cell.number is none and not marks.groups_thousands(amount.digits) {
      has_other_text = true
      continue
    }

    if cell.number is none and first_with_thousands is none {
      first_with_thousands = Notation.marked_thousands(row.line, cell.text)
    }

    if not first_in_unit.has(amount.unit) { first_in_unit[amount.unit] = cell }
  }

  if first_in_unit.values() is [one, other, ..] {
    for edit row in rows {
      if amounts.split(row.cells[at].text).unit != :plain { row.cells[at].number = none }
    }

    return :mixed(one.text, other.text)
  }

  if has_other_text { return :plain }
  if first_with_thousands is some(found) { return found }
  unit = first_in_unit.keys().first() else Unit.plain
  if unit == :plain { :plain } else { :signed(unit, first_in_unit.values()[0]) }
}
