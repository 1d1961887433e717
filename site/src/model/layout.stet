// Turns terms into columns, by the rules of R's model.matrix with its default treatment contrasts.
import ./variables { Variable }
import ../formula/expansion { Expansion }
import ../formula/terms { Term }

pub const max_columns = 200

pub data TooManyColumns { term: Text }

// A column is the product of its parts, so the intercept has none.
pub data Column { term: Term, parts: List<Part> }
pub data Part { variable: Int, role: Role }

pub type Role =
  // A number, as it is.
  | amount
  // 1 for this level and otherwise 0, in a term where the baseline has no column.
  | compared(level: Int)
  // The same, in a term where every level has a column.
  | within(level: Int)

pub fn Part.level(self) -> Int? {
  match @role {
    :amount => none
    :compared(level) | :within(level) => level
  }
}

pub fn Column.part_for(self, variable: Int) -> Part? {
  @parts.first_where(part => part.variable == variable)
}

pub fn columns_for(expanded: Expansion, variables: [Variable]) -> List<Column> {
  var columns = List<Column>()
  for position, term in expanded.terms.list {
    own = columns_of(expanded.terms.list, variables, position, max_columns - columns.size)
      else fail TooManyColumns { term: expanded.label(term) }
    columns.append(own)
  }

  columns
}

// There's a column for each way to pick a role for every variable. The first varies fastest. This
// is none if they'd need more than `room`.
fn columns_of(terms: [Term], variables: [Variable], position: Int, room: Int) -> List<Column>? {
  term = terms[position]
  var products: List<List<Part>> = [[]]
  for variable in term.variables {
    roles = roles_of(terms, variables, position, variable)
    if products.size * roles.size > room { return none }
    products = roles.flat_map(role => products.map(parts => parts + [Part { variable, role }]))
  }

  products.map(parts => Column { term, parts })
}

fn roles_of(terms: [Term], variables: [Variable], position: Int, variable: Int) -> List<Role> {
  kind = variables[variable].category else return [:amount]
  if is_baseline_covered(terms, variables, position, variable) {
    kind.compared_levels().map(level => Role.compared(level))
  } else {
    List.filled_by(kind.levels.size, level => Role.within(level))
  }
}

// A baseline needs no column in a term if an earlier term has all the rest of that term. So in
// price:city it needs none after price, which already gives the baseline city its slope.
fn is_baseline_covered(terms: [Term], variables: [Variable], position: Int, variable: Int) -> Bool {
  if stand_in_for_intercept(terms, variables) == some((position, variable)) { return false }
  rest = terms[position].variables.filter(other => other != variable)
  terms[..position].any(earlier => rest.all(other => earlier.variables.has(other)))
}

// With no intercept, the first category keeps all its levels. This gives its term and variable.
fn stand_in_for_intercept(terms: [Term], variables: [Variable]) -> (Int, Int)? {
  for position, term in terms {
    if term.is_intercept() { return none }
    for variable in term.variables {
      if variables[variable].category is not none { return (position, variable) }
    }
  }

  none
}
