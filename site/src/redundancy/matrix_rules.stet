// Says what the design matrix holds. This is only for proofs, and entries.stet is proved against
// it. A Design's own claims say that a variable's cell `at` is read from the sample's row `at`.
import ../model/design { Design }
import ../model/layout { Part }
import ../numbers/number { Number }

pub spec fn is_row_of(entries: [Number], design: Design, at: Int) -> Bool {
  entries.size == design.columns.size
    and every column, entry in entries { is_entry(entry, design, design.columns[column].parts, at) }
}

// None of the parts is missing on this row, and an entry that isn't rounded is their very product.
pub spec fn is_entry(entry: Number, design: Design, parts: [Part], at: Int) -> Bool {
  parts.all(part => has_value(design, part, at))
    and if entry is :exact(value) {
      exact_product(design, parts, at) is some((top, bottom)) and value.is_worth(top, bottom)
    } else {
      true
    }
}

pub spec fn has_value(design: Design, part: Part, at: Int) -> Bool {
  variable = design.variables.get(part.variable) else return false
  variable.cells.get(at) is some(some(_))
}

// A numerator and a denominator. This is none if a factor is rounded, unless another is exactly 0.
pub spec fn exact_product(design: Design, parts: [Part], at: Int) -> (Int, Int)? {
  claim if result is some((_, denominator)) { denominator > 0 }

  last = parts.last() else return (1, 1)
  match (exact_product(design, parts[..parts.size - 1], at), factor(design, last, at)) {
    (some((a, b)), some((c, d))) => (a * c, b * d)
    (some((0, _)), _) | (_, some((0, _))) => (0, 1)
    else => none
  }
}

// A number is itself, and a level is 1 on a row that has that level, and 0 on any other.
pub spec fn factor(design: Design, part: Part, at: Int) -> (Int, Int)? {
  variable = try design.variables.get(part.variable)
  cell = try (try variable.cells.get(at))
  match part.role {
    :amount => if cell.number is some(:exact(value)) { (value.top(), value.bottom()) } else { none }
    :compared(level) | :within(level) => if (try variable.category).levels.get(level) == cell.text {
      (1, 1)
    } else {
      (0, 1)
    }
  }
}
