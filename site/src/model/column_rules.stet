// Says which columns a model has. This is only for proofs, and layout.stet is proved against it.
import ./layout { Column, Part }
import ./variables { Variable }
import ../formula/expansion { Expansion }
import ../formula/terms { Term, same_variables_make_equal_terms }

// No two columns multiply the same variables at the same levels, in whatever order.
pub spec fn has_no_repeats(columns: [Column]) -> Bool {
  every later in 0..columns.size {
    every earlier in 0..later { not are_alike(columns[earlier].parts, columns[later].parts) }
  }
}

pub spec fn are_alike(a: [Part], b: [Part]) -> Bool { includes(a, b) and includes(b, a) }

spec fn includes(whole: [Part], parts: [Part]) -> Bool {
  every part in parts {
    any other in whole {
      other.variable == part.variable and other.level() == part.level()
    }
  }
}

// There's one part for each of the variables, in their order.
pub spec fn are_for(parts: [Part], variables: [Int]) -> Bool {
  parts.size == variables.size and every at in 0..parts.size { parts[at].variable == variables[at] }
}

spec fn differ_in_a_level(a: [Part], b: [Part]) -> Bool {
  any at in 0..min(a.size, b.size) { a[at].level() != b[at].level() }
}

pub spec fn all_differ(products: [List<Part>]) -> Bool {
  every later in 0..products.size {
    every earlier in 0..later { differ_in_a_level(products[earlier], products[later]) }
  }
}

// A term has a column for each way to give every one of its variables a role that fits. But beside
// fixed effects, the intercept has none.
pub spec fn are_the_columns_of(
  columns: [Column],
  expanded: Expansion,
  variables: [Variable],
) -> Bool {
  terms = expanded.terms.list
  every column: Column {
    is_replaced = expanded.effects.list.size > 0 and column.term.variables.size == 0
    columns.has(column)
      == (not is_replaced
        and any position in 0..terms.size { belongs(column, terms, variables, position) })
  }
}

pub spec fn belongs(column: Column, terms: [Term], variables: [Variable], position: Int) -> Bool {
  0 <= position < terms.size
    and column.term == terms[position]
    and are_for(column.parts, column.term.variables)
    and every part in column.parts { fits(part, terms, variables, position) }
}

pub spec fn fits(part: Part, terms: [Term], variables: [Variable], position: Int) -> Bool {
  variable = variables.get(part.variable) else return false
  kind = variable.category else return part.role == :amount
  drops = drops_baseline(terms, variables, position, part.variable)
  match part.role {
    :amount => false
    :compared(level) => drops and 0 <= level < kind.levels.size and level != kind.baseline
    :within(level) => not drops and 0 <= level < kind.levels.size
  }
}

// R's rule. An earlier term has to have all the rest of this one, and there has to be an intercept,
// or else an earlier category, whose levels stand in for one.
pub spec fn drops_baseline(
  terms: [Term],
  variables: [Variable],
  position: Int,
  variable: Int,
) -> Bool {
  term = terms.get(position) else return false
  has_rest = any earlier in terms[..position] {
    every other in term.variables { other == variable or earlier.variables.has(other) }
  }

  has_intercept = any other in terms { other.variables.is_empty() }
  has_rest and (has_intercept or follows_a_category(terms, variables, position, variable))
}

pub spec fn follows_a_category(
  terms: [Term],
  variables: [Variable],
  position: Int,
  variable: Int,
) -> Bool {
  term = terms.get(position) else return false
  terms[..position].any(earlier => earlier.variables.any(other => is_category(variables, other)))
    or term.variables.any(other => other < variable and is_category(variables, other))
}

pub spec fn is_category(variables: [Variable], variable: Int) -> Bool {
  variables.get(variable) is some(found) and found.category is not none
}

pub proof fn alike_columns_share_a_term(a: Column, b: Column) {
  require are_for(a.parts, a.term.variables) and are_for(b.parts, b.term.variables)
  claim if are_alike(a.parts, b.parts) { a.term == b.term }

  if are_alike(a.parts, b.parts) { same_variables_make_equal_terms(a.term, b.term) }
}
