// Finds the fixed effect that absorbs a rounded column. It compares the exact values that the
// entries stand for, since two that differ can round to the same float.
import ./audit
import ./combination { Groups }
import ../model/arithmetic
import ../model/design { Design }
import ../numbers/algebra
import ../numbers/expression { Expression }
import ../numbers/ratio { Ratio }

// A fixed effect with a group for each row would do for any column, so it shows nothing.
pub fn absorber(design: Design, column: Int, groups: [Groups]) -> Int? {
  List
    .filled_by(groups.size, effect => effect)
    .filter(effect => groups[effect].count < design.table.rows.size)
    .filter(effect => never_varies(design, column, groups[effect]))
    .min_by(effect => (groups[effect].count, effect))
}

fn never_varies(design: Design, column: Int, groups: Groups) -> Bool {
  for at in 0..groups.of_row.size {
    first = groups.first_with(at)
    if first < at
        and not algebra.are_equal(
          exact_entry(design, column, first),
          exact_entry(design, column, at),
        ) {
      return false
    }
  }

  true
}

// The product of the column's parts on row `at`, with nothing rounded.
pub fn exact_entry(design: Design, column: Int, at: Int) -> Expression {
  var product = Expression.exact(Ratio.whole(1))
  for part in design.columns[column].parts {
    product = product.times(
      if audit.value_of(design, part, at) is some(:exact(value)) {
        :exact(value)
      } else {
        arithmetic.unrounded(
          design.variables[part.variable].node,
          design.table,
          design.table.rows[at],
        )
      }
    )
  }

  product
}
