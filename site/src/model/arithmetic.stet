// Works out something like log(price) or I(km / minutes) for one sample row.
import ../formula/calls
import ../formula/syntax { Function, Node, Operator }
import ../numbers/expression { Expression }
import ../numbers/number { Number }
import ../sample/cells { Cell, Row }
import ../sample/sample { Sample }

// What stands on one side of == or !=, where a field needn't hold a number.
type Side = amount(Number) | text(Text)

// This is none if a cell is missing or has to be a number and isn't, or if there's no answer, as
// for log(0).
pub fn evaluate(node: Node, table: Sample, row: Row) -> Number? {
  if calls.text_test(node) is some((field, text)) {
    cell = try table.cell(row, field)
    if cell.is_missing() { return none }
    return truth((cell.text == text) == (node.shape is :binary(:equal, _, _)))
  }

  match node.shape {
    :name(field) => amount_in(try table.cell(row, field))
    :number(text) => amount_in(Cell { text, number: number.read(text) })
    :group(inner) => evaluate(inner, table, row)
    :negative(inner) => evaluate(inner, table, row)?.negated()
    :call(function, argument) => call(function, try evaluate(argument, table, row))
    :binary(operator, left, right) if operator is :equal | :unequal => truth(
      are_equal(try side(left, table, row), try side(right, table, row)) == (operator == :equal)
    )
    :binary(operator, left, right) =>
      operate(operator, try evaluate(left, table, row), try evaluate(right, table, row))
    :quoted(_) | :dot => none
  }
}

// Puts in the row's numbers, and works out only the parts that need no rounding. The node has to
// have a value on this row.
pub fn unrounded(node: Node, table: Sample, row: Row) -> Expression {
  if evaluate(node, table, row) is some(:exact(value)) { return :exact(value) }

  match node.shape {
    :group(inner) | :call(:as_is, inner) => unrounded(inner, table, row)
    :negative(inner) => :negative(unrounded(inner, table, row))
    :call(function, argument) => :call(function, unrounded(argument, table, row))
    :binary(operator, left, right) =>
      :binary(operator, unrounded(left, table, row), unrounded(right, table, row))
    :name(_) | :number(_) | :quoted(_) | :dot => panic("a number that's been read is exact")
  }
}

fn side(node: Node, table: Sample, row: Row) -> Side? {
  if evaluate(node, table, row) is some(amount) { return Side.amount(amount) }
  :name(field) = node.shape else return none
  cell = try table.cell(row, field)
  if cell.is_missing() { none } else { Side.text(cell.text) }
}

fn are_equal(left: Side, right: Side) -> Bool {
  match (left, right) {
    (:amount(a), :amount(b)) => not a.is_less_than(b) and not b.is_less_than(a)
    (:text(a), :text(b)) => a == b
    else => false
  }
}

fn amount_in(cell: Cell) -> Number? {
  match cell.text[..] {
    "TRUE" | "True" | "true" => truth(true)
    "FALSE" | "False" | "false" => truth(false)
    else => cell.number
  }
}

fn truth(is_true: Bool) -> Number {
  number.whole(if is_true { 1 } else { 0 })
}

fn call(function: Function, argument: Number) -> Number? {
  match function {
    :as_is | :factor | :as_factor | :categorical => argument
    :abs => argument.abs()
    :log => number.from_float(argument.to_float().ln())
    :log2 => number.from_float(argument.to_float().log2())
    :log10 => number.from_float(argument.to_float().log10())
    :log1p => number.from_float(argument.to_float().log1p())
    :sqrt => number.from_float(argument.to_float().sqrt())
    :exp => number.from_float(argument.to_float().exp())
  }
}

fn operate(operator: Operator, left: Number, right: Number) -> Number? {
  match operator {
    :plus => left.plus(right)
    :minus => left.plus(right.negated())
    :star => left.times(right)
    :slash => left.times(try right.inverse())
    :power => left.power(right)
    :less => truth(left.is_less_than(right))
    :greater => truth(right.is_less_than(left))
    :at_most => truth(not right.is_less_than(left))
    :at_least => truth(not left.is_less_than(right))
    :equal | :unequal | :colon | :within => panic("{operator.symbol} isn't arithmetic on numbers")
  }
}
