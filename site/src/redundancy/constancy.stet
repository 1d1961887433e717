// Finds the fixed effect that absorbs a rounded column. It compares the exact values that the
// entries stand for, since two that differ can round to the same float.
import ./combination { Groups }
import ./constancy_rules { is_absorber_of, is_best, is_constant }
import ./entries { product_on }
import ../model/design { Design }
import ../model/layout { Part }
import ../numbers/algebra
import ../numbers/number { Number }

// Whether a part is constant within a fixed effect's groups, for each pair that's been tried.
type Known = Map<(Int, Part), Bool>

spec fn is_right(known: Known, design: Design, groups: [Groups]) -> Bool {
  every pair, answer in known {
    groups.get(pair.0) is some(own) and answer == is_constant(design, [pair.1], own)
  }
}

// There's an item for each column, which is none unless it's rounded and absorbed.
pub fn absorbers(design: Design, rows: [List<Number>], groups: [Groups]) -> List<Int?> {
  proved require rows.all(row => row.size == design.columns.size)
  claim result.size == design.columns.size
  claim every column, named in result { is_absorber_of(named, design, column, rows, groups) }

  var known = Known(), found = List<Int?>()
  for column, own in design.columns {
    invariant found.size == column
    invariant every at, named in found { is_absorber_of(named, design, at, rows, groups) }

    is_rounded = rows.any(row => row[column] is :rounded(_))
    found.push(if is_rounded { absorber(design, own.parts, groups, edit known) } else { none })
  }

  found
}

fn absorber(design: Design, parts: [Part], groups: [Groups], edit known: Known) -> Int? {
  proved require is_right(known, design, groups)
  claim is_best(result, design, parts, groups) and is_right(known, design, groups)

  // A fixed effect with a group for each row would do for any column, so it shows nothing.
  var best: Int? = none, fewest: Int = design.table.rows.size
  for effect, own in groups {
    invariant fewest == if best is some(at) { groups[at].count } else { design.table.rows.size }

    if own.count >= fewest { continue }
    if no_part_varies(design, parts, groups, effect, edit known)
        or never_varies(design, parts, own) {
      best = effect
      fewest = own.count
    }
  }

  best
}

// A product can't vary unless one of its parts does, and many columns share a part.
fn no_part_varies(
  design: Design,
  parts: [Part],
  groups: [Groups],
  effect: Int,
  edit known: Known,
) -> Bool {
  proved require is_right(known, design, groups) and 0 <= effect < groups.size
  claim result == parts.all(part => is_constant(design, [part], groups[effect]))
  claim is_right(known, design, groups)

  for part in parts {
    if not known.has((effect, part)) {
      known[(effect, part)] = never_varies(design, [part], groups[effect])
    }

    if not known[(effect, part)] { return false }
  }

  true
}

fn never_varies(design: Design, parts: [Part], groups: Groups) -> Bool {
  claim result == is_constant(design, parts, groups)

  for at in 0..groups.of_row.size {
    first = groups.first_with(at)
    if first == at { continue }
    if not algebra.are_equal(product_on(design, parts, first), product_on(design, parts, at)) {
      return false
    }
  }

  true
}
