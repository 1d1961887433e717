// Turns terms into columns, by the rules of R's model.matrix with its default treatment contrasts.
import ./variables { Variable }
import ../formula/expansion { Expansion }
import ../formula/terms { Term, same_variables_make_equal_terms }

pub const max_columns = 200

pub data TooManyColumns { term: Text }

// A column is the product of its parts, so the intercept has none.
pub data Column { term: Term, parts: List<Part> }
pub data Part { variable: Int, role: Role }

pub type Role =
  // A number, as it is.
  | amount
  // 1 for this level and otherwise 0, in a term where the baseline has no column.
  | compared(level: Int)
  // The same, in a term where every level has a column.
  | within(level: Int)

pub fn Part.level(self) -> Int? {
  match @role {
    :amount => none
    :compared(level) | :within(level) => level
  }
}

pub fn Column.part_for(self, variable: Int) -> Part? {
  @parts.first_where(part => part.variable == variable)
}

// No two columns multiply the same variables at the same levels, in whatever order.
pub spec fn has_no_repeats(columns: [Column]) -> Bool {
  every later in 0..columns.size {
    every earlier in 0..later { not are_alike(columns[earlier].parts, columns[later].parts) }
  }
}

spec fn are_alike(a: [Part], b: [Part]) -> Bool { includes(a, b) and includes(b, a) }

spec fn includes(whole: [Part], parts: [Part]) -> Bool {
  every part in parts {
    any other in whole {
      other.variable == part.variable and other.level() == part.level()
    }
  }
}

// There's one part for each of the variables, in their order.
spec fn are_for(parts: [Part], variables: [Int]) -> Bool {
  parts.size == variables.size and every at in 0..parts.size { parts[at].variable == variables[at] }
}

spec fn differ_in_a_level(a: [Part], b: [Part]) -> Bool {
  any at in 0..min(a.size, b.size) { a[at].level() != b[at].level() }
}

spec fn all_differ(products: [List<Part>]) -> Bool {
  every later in 0..products.size {
    every earlier in 0..later { differ_in_a_level(products[earlier], products[later]) }
  }
}

proof fn alike_columns_share_a_term(a: Column, b: Column) {
  require are_for(a.parts, a.term.variables) and are_for(b.parts, b.term.variables)
  claim if are_alike(a.parts, b.parts) { a.term == b.term }

  if are_alike(a.parts, b.parts) {
    prove every at in 0..a.parts.size { b.term.variables.has(a.parts[at].variable) }
    prove every at in 0..b.parts.size { a.term.variables.has(b.parts[at].variable) }
    same_variables_make_equal_terms(a.term, b.term)
  }
}

pub fn columns_for(expanded: Expansion, variables: [Variable]) -> List<Column> {
  claim if succeeds { has_no_repeats(result) }

  var columns = List<Column>()
  for position, term in expanded.terms.list {
    invariant has_no_repeats(columns)
    invariant every column in columns {
      expanded.terms.list[..position].has(column.term)
        and are_for(column.parts, column.term.variables)
    }

    own = columns_of(expanded.terms.list, variables, position, max_columns - columns.size)
      else fail TooManyColumns { term: expanded.label(term) }
    prove every earlier in columns {
      every later in own { not are_alike(earlier.parts, later.parts) }
    } by {
      prove earlier.term != term
      alike_columns_share_a_term(earlier, later)
    }

    columns.append(own)
  }

  columns
}

// There's a column for each way to pick a role for every variable. The first varies fastest. This
// is none if they'd need more than `room`.
fn columns_of(terms: [Term], variables: [Variable], position: Int, room: Int) -> List<Column>? {
  claim if result is some(columns) {
    has_no_repeats(columns) and every column in columns {
      column.term == terms[position] and are_for(column.parts, column.term.variables)
    }
  }

  term = terms[position]
  var products: List<List<Part>> = [[]]
  for at, variable in term.variables {
    invariant all_differ(products)
    invariant every parts in products { are_for(parts, term.variables[..at]) }

    roles = roles_of(terms, variables, position, variable)
    if products.size * roles.size > room { return none }
    products = extended(products, roles.map(role => Part { variable, role }))
  }

  products.map(parts => Column { term, parts })
}

fn extended(products: [List<Part>], endings: [Part]) -> List<List<Part>> {
  proved require all_differ(products) and endings.all_distinct(part => part.level())
  proved require every a in products {
    every b in products { a.size == b.size }
  }

  claim all_differ(result)
  claim every longer in result {
    any parts in products {
      any ending in endings { longer == parts + [ending] }
    }
  }

  endings.flat_map(ending => products.map(parts => parts + [ending]))
}

fn roles_of(terms: [Term], variables: [Variable], position: Int, variable: Int) -> List<Role> {
  kind = variables[variable].category else return [:amount]
  if is_baseline_covered(terms, variables, position, variable) {
    kind.compared_levels().map(level => Role.compared(level))
  } else {
    List.filled_by(kind.levels.size, level => Role.within(level))
  }
}

// A baseline needs no column in a term if an earlier term has all the rest of that term. So in
// price:city it needs none after price, which already gives the baseline city its slope.
fn is_baseline_covered(terms: [Term], variables: [Variable], position: Int, variable: Int) -> Bool {
  if stand_in_for_intercept(terms, variables) == some((position, variable)) { return false }
  rest = terms[position].variables.filter(other => other != variable)
  terms[..position].any(earlier => rest.all(other => earlier.variables.has(other)))
}

// With no intercept, the first category keeps all its levels. This gives its term and variable.
fn stand_in_for_intercept(terms: [Term], variables: [Variable]) -> (Int, Int)? {
  for position, term in terms {
    if term.is_intercept() { return none }
    for variable in term.variables {
      if variables[variable].category is not none { return (position, variable) }
    }
  }

  none
}
