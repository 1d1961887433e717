// Works out the design matrix's entries from the sample rows.
import ./matrix_rules { factor, is_entry, is_row_of }
import ../model/arithmetic
import ../model/design { Design }
import ../model/layout { Part }
import ../numbers/expression { Expression }
import ../numbers/number { Number }
import ../numbers/ratio { Ratio }

// A row has no usable value for `name`. `stray` is any text that stands there in place of a number.
pub data Hole { line: Int, name: Text, stray: Text? = none }

pub fn on_row(design: Design, row: Int) -> List<Number> fails Hole {
  claim if succeeds { is_row_of(result, design, row) }

  line = design.table.rows[row].line
  List.filled_by(design.columns.size, column => entry(design, column, row, line))
}

fn entry(design: Design, column: Int, row: Int, line: Int) -> Number fails Hole {
  claim if succeeds { is_entry(result, design, design.columns[column].parts, row) }

  parts = design.columns[column].parts
  var product = number.whole(1)
  for at, part in parts {
    invariant is_entry(product, design, parts[..at], row)

    value = value_of(design, part, row)
      else fail Hole { line, name: design.variables[part.variable].label }
    product = product.times(value) else fail Hole { line, name: design.name(column) }
  }

  product
}

fn value_of(design: Design, part: Part, row: Int) -> Number? {
  claim if result is some(value) {
    matrix_rules.has_value(design, part, row)
      and if value is :exact(own) {
        factor(design, part, row) == some((own.top(), own.bottom()))
      } else {
        factor(design, part, row) is none
      }
  }

  cell = try design.variables[part.variable].cells[row]
  if part.role == :amount { return cell.number }
  number.whole(if cell.text == design.level_name(part) { 1 } else { 0 })
}

// The product of the parts on row `at`, with nothing rounded.
pub fn product_on(design: Design, parts: [Part], at: Int) -> Expression {
  var product = Expression.exact(Ratio.whole(1))
  for part in parts { product = product.times(part_on(design, part, at)) }
  product
}

fn part_on(design: Design, part: Part, at: Int) -> Expression {
  if value_of(design, part, at) is some(:exact(value)) { return :exact(value) }
  arithmetic.unrounded(design.variables[part.variable].node, design.table, design.table.rows[at])
}
