// Says when a rounded column is absorbed. This is only for proofs, and audit.stet is proved against
// it. It takes an entry's exact value, and the algebra that compares two, as they're given.
import ./combination { Groups }
import ./entries { product_on }
import ../model/design { Design }
import ../model/layout { Part }
import ../numbers/algebra
import ../numbers/number { Number }

// An exact column has no absorber of this kind, and is left to the search for combinations.
pub spec fn is_absorber_of(
  named: Int?,
  design: Design,
  column: Int,
  rows: [List<Number>],
  groups: [Groups],
) -> Bool {
  if rows.any(row => row[column] is :rounded(_)) {
    is_best(named, design, design.columns[column].parts, groups)
  } else {
    named is none
  }
}

// Of the fixed effects that would do, it has the fewest groups, and on a tie it's the first.
pub spec fn is_best(named: Int?, design: Design, parts: [Part], groups: [Groups]) -> Bool {
  best = named else return groups.all(own => not would_do(design, parts, own))
  0 <= best < groups.size and would_do(design, parts, groups[best]) and every other, own in groups {
    if would_do(design, parts, own) {
      groups[best].count < own.count or (groups[best].count == own.count and best <= other)
    }
  }
}

// It has fewer groups than there are rows, and within them the product never varies, or none of its
// parts does.
pub spec fn would_do(design: Design, parts: [Part], groups: Groups) -> Bool {
  groups.count < design.table.rows.size
    and (is_constant(design, parts, groups)
      or parts.all(part => is_constant(design, [part], groups)))
}

// Every row after a group's first has the same exact value as that one.
pub spec fn is_constant(design: Design, parts: [Part], groups: Groups) -> Bool {
  every at, group in groups.of_row {
    if groups.of_row.find(group) is some(first) and first != at {
      algebra.are_equal(product_on(design, parts, first), product_on(design, parts, at))
    }
  }
}
