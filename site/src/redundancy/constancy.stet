// Finds the fixed effect that absorbs a rounded column. It compares the exact values that the
// entries stand for, since two that differ can round to the same float.
import ./audit
import ./combination { Groups }
import ../model/arithmetic
import ../model/design { Design }
import ../model/layout { Part }
import ../numbers/algebra
import ../numbers/expression { Expression }
import ../numbers/number { Number }
import ../numbers/ratio { Ratio }

// There's an item for each column, which is none unless it's rounded and absorbed.
pub fn absorbers(design: Design, rows: [List<Number>], groups: [Groups]) -> List<Int?> {
  rounded = List
    .filled_by(design.columns.size, column => column)
    .filter(column => rows.any(row => row[column] is :rounded(_)))

  // Many columns share a part, and a product can't vary unless one of its parts does.
  parts = Set.of(rounded.flat_map(column => design.columns[column].parts)).keys()
  steady = groups.map(own => parts.filter(part => never_varies(design, [part], own)))
  List.filled_by(design.columns.size, column => if rounded.has(column) {
    absorber(design, design.columns[column].parts, groups, steady)
  } else {
    none
  })
}

// `steady` lists, for each fixed effect, the parts that never vary within its groups.
fn absorber(design: Design, parts: [Part], groups: [Groups], steady: [List<Part>]) -> Int? {
  // A fixed effect with a group for each row would do for any column, so it shows nothing.
  var best: Int? = none, fewest: Int = design.table.rows.size
  for effect, own in groups {
    if own.count >= fewest { continue }
    if parts.all(part => steady[effect].has(part)) or never_varies(design, parts, own) {
      best = effect
      fewest = own.count
    }
  }

  best
}

fn never_varies(design: Design, parts: [Part], groups: Groups) -> Bool {
  for at in 0..groups.of_row.size {
    first = groups.first_with(at)
    if first == at { continue }
    if not algebra.are_equal(product_on(design, parts, first), product_on(design, parts, at)) {
      return false
    }
  }

  true
}

// The product of the parts on row `at`, with nothing rounded.
pub fn product_on(design: Design, parts: [Part], at: Int) -> Expression {
  var product = Expression.exact(Ratio.whole(1))
  for part in parts { product = product.times(part_on(design, part, at)) }
  product
}

fn part_on(design: Design, part: Part, at: Int) -> Expression {
  if audit.value_of(design, part, at) is some(:exact(value)) { return :exact(value) }
  arithmetic.unrounded(design.variables[part.variable].node, design.table, design.table.rows[at])
}
