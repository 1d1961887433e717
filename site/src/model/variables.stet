// Decides whether each variable is a number or a category, from the formula, the sample and what
// the person has chosen.
import json { Json }
import text_search
import ./arithmetic
import ./category { Category }
import ./guesses
import ../formula/syntax { Node }
import ../numbers/amounts
import ../numbers/number { Number }
import ../sample/cells { Cell, Row }
import ../sample/sample { Sample }
import ../sample/strays

// What the person has said about a variable. `levels` has commas between them, as it was typed.
pub data Choice { is_category: Bool? = none, levels: Text = "", baseline: Text = "" }
pub Choice is Json

pub data Variable {
  key label: Text,
  node: Node,
  // This is none for a number.
  category: Category?,
  // False if the formula, or text in the sample, leaves no choice between number and category.
  can_switch: Bool,
  // False if the levels are typed or made up.
  has_known_levels: Bool,
  // One for each sample row, which is none if it can't be worked out there.
  cells: List<Cell?>,
}

pub fn describe(node: Node, table: Sample, choice: Choice) -> Variable {
  claim identical(result.node, node) and result.label == node.label()
  claim result.is_read_from(table) and result.has_every_level()
  claim if result.category is some(kind) and kind.levels.has(choice.baseline) {
    kind.baseline_name() == choice.baseline
  }

  cells = with_standard_numbers(table.rows.map(row => cell_for(node, table, row)))
  present = cells.filter_map(cell => cell)
  fixed_kind = is_bound_to_be_category(node, cells, table)
  guess = if present.is_empty() { guesses.levels_for(subject_of(node).label()) } else { none }
  is_category = fixed_kind else choice.is_category else (guess is not none)
  known_levels = levels_of(node, present, has_text(cells))
  levels = known_levels else typed_levels(choice.levels) else guess else guesses.placeholders
  Variable {
    label: node.label(),
    node,
    category: if is_category { Category(levels, choice.baseline) } else { none },
    can_switch: fixed_kind is none,
    has_known_levels: known_levels is not none,
    cells,
  }
}

// Each cell comes from the sample row at the same position.
pub spec fn Variable.is_read_from(self, table: Sample) -> Bool {
  @cells.size == table.rows.size and every at, row in table.rows {
    is_same_value(@cells[at], cell_for(@node, table, row), are_all_numbers(@cells))
  }
}

// The two have the same number, and the same text, except that a number among numbers is respelled.
spec fn is_same_value(kept: Cell?, original: Cell?, is_among_numbers: Bool) -> Bool {
  cell = original else return kept is none
  own = kept else return false
  identical(own.number, cell.number)
    and if is_among_numbers and cell.number is some(amount) {
      own.text == standard_text(amount)
    } else {
      own.text == cell.text
    }
}

spec fn are_all_numbers(cells: [Cell?]) -> Bool {
  every cell in cells {
    if cell is some(present) { present.number is not none }
  }
}

// A row whose level wasn't listed would get 0 in every column, and so pass for the baseline.
pub spec fn Variable.has_every_level(self) -> Bool {
  kind = @category else return true
  every cell in @cells {
    if cell is some(present) { kind.levels.has(present.text) }
  }
}

// What a sentence calls the variable: hour for factor(hour), and price - 10 for I(price - 10).
pub fn Variable.subject(self) -> Node { subject_of(@node) }

fn subject_of(node: Node) -> Node {
  match node.shape {
    :call(function, inner) if function == :as_is or function.makes_category() => subject_of(inner)
    :group(inner) => subject_of(inner)
    else => node
  }
}

// The least and the greatest of the variable's numbers in the sample, if all of them were read.
pub fn Variable.range(self) -> (Number, Number)? {
  if has_text(@cells) { return none }
  values = @cells.filter_map(cell => (try cell).number)
  (try values.min_by(value => value.to_float()), try values.max_by(value => value.to_float()))
}

// A bit of text among numbers makes them all a category, and is probably a typo.
pub fn Variable.stray_text(self) -> Text? { strays.first_surprise(@cells) }

// A value of `field`, such as 1,200, that the variable takes for 1.2 only because the sample's
// decimal mark was guessed. The usual mark would have made it thousands.
pub fn Variable.guessed_decimal(self, field: Str, table: Sample) -> Cell? {
  mark = try table.guessed_mark

  // Among text, a level stays as it was written.
  if is_field(@node) and has_text(@cells) { return none }
  table.rows
    .filter_map(row => table.cell(row, field))
    .first_where(
      cell => cell.number is not none
        and mark.could_group_thousands(amounts.split(cell.text).digits)
    )
}

fn has_text(values: [Cell?]) -> Bool {
  values.any(cell => cell is some(present) and present.number is none)
}

// True of hour and factor(hour), which take a field's values as they are.
pub fn is_field(node: Node) -> Bool { subject_of(node).shape is :name(_) }

fn is_comparison(node: Node) -> Bool {
  subject_of(node).shape is :binary(operator, _, _) and operator.is_comparison()
}

// This is none if the variable could be either a category or a number.
fn is_bound_to_be_category(node: Node, values: [Cell?], table: Sample) -> Bool? {
  if node.shape is :call(function, _) and function != :as_is { return function.makes_category() }
  has_thousands =
    subject_of(node).shape is :name(field) and table.notation(field) is :marked_thousands(_, _)
  if is_comparison(node) or (has_text(values) and not has_thousands) { return true }
  if node.shape is :name(_) { none } else { false }
}

pub fn cell_for(node: Node, table: Sample, row: Row) -> Cell? {
  claim if subject_of(node).shape is :name(field) {
    if table.cell(row, field) is some(cell) and not cell.is_missing() {
      identical(result, some(cell))
    } else {
      result is none
    }
  } else if arithmetic.evaluate(node, table, row) is some(amount) {
    result is some(cell)
      and if is_comparison(node) {
        cell.number is none and cell.text == if amount.is_exactly(1) { "TRUE" } else { "FALSE" }
      } else {
        identical(cell.number, some(amount))
      }
  } else {
    result is none
  }

  if subject_of(node).shape is :name(field) {
    cell = try table.cell(row, field)
    return if cell.is_missing() { none } else { cell }
  }

  amount = try arithmetic.evaluate(node, table, row)
  if not is_comparison(node) { return Cell { text: "", number: amount } }
  Cell { text: if amount.is_exactly(1) { "TRUE" } else { "FALSE" }, number: none }
}

// Among numbers, 8 and 8.0 are the same level.
fn with_standard_numbers(take cells: List<Cell?>) -> List<Cell?> {
  claim result.size == (old cells).size
  claim every at in 0..result.size {
    is_same_value(result[at], (old cells)[at], are_all_numbers(result))
  }

  if has_text(cells) { return cells }
  cells.map(cell => {
    amount = try (try cell).number
    some(Cell { text: standard_text(amount), number: amount })
  })
}

fn standard_text(amount: Number) -> Text {
  if amount is :rounded(value) { "{value}" } else { amount.full_text() }
}

// Numbers go in order of size. If any level is text, they all go in order of the alphabet.
fn levels_of(node: Node, present: [Cell], by_alphabet: Bool) -> List<Text>? {
  claim if result is some(levels) { levels.all_distinct(level => level) }
  claim is_comparison(node)
    or every cell in present { result is some(levels) and levels.has(cell.text) }

  if is_comparison(node) { return ["FALSE", "TRUE"] }
  if present.is_empty() { return none }
  Map
    .of(present, cell => (cell.text, cell))
    .values()
    .sorted_by(cell => place_in_order(cell, by_alphabet))
    .map(cell => cell.text)
}

// Case and accents only break ties.
fn place_in_order(cell: Cell, by_alphabet: Bool) -> (F64, Text, Text) {
  size = if not by_alphabet and cell.number is some(amount) { amount.to_float() } else { 0.0 }
  (size, text_search.fold(cell.text), cell.text)
}

fn typed_levels(text: Str) -> List<Text>? {
  claim if result is some(levels) { levels.all_distinct(level => level) }

  var levels = List<Text>()
  for level in text.split(',') {
    if not level.is_blank() { levels.push_unique(level.trim()) }
  }

  if levels.is_empty() { none } else { levels }
}
