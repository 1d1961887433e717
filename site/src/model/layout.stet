// Turns terms into columns, by the rules of R's model.matrix with its default treatment contrasts.
import ./column_rules {
  alike_columns_share_a_term, all_differ, are_alike, are_for, are_the_columns_of, belongs,
  drops_baseline, fits, follows_a_category, has_no_repeats, is_category,
}
import ./variables { Variable }
import ../formula/expansion { Expansion }
import ../formula/terms { Term, are_simplest_first }

pub const max_columns = 200

pub data TooManyColumns { term: Text }

// A column is the product of its parts, so the intercept has none.
pub data Column { term: Term, parts: List<Part> }
pub data Part { variable: Int, role: Role }

pub type Role =
  // A number, as it is.
  | amount
  // 1 for this level and otherwise 0, in a term where the baseline has no column.
  | compared(level: Int)
  // The same, in a term where every level has a column.
  | within(level: Int)

pub fn Part.level(self) -> Int? {
  match @role {
    :amount => none
    :compared(level) | :within(level) => level
  }
}

pub fn Column.part_for(self, variable: Int) -> Part? {
  @parts.first_where(part => part.variable == variable)
}

pub fn columns_for(expanded: Expansion, variables: [Variable]) -> List<Column> {
  proved require are_simplest_first(expanded.terms.list)
  claim if succeeds { has_no_repeats(result) }
  claim if succeeds { are_the_columns_of(result, expanded, variables) }

  var columns = List<Column>()
  for position, term in expanded.terms.list {
    // The terms so far have just the columns that belong to them, each once.
    invariant has_no_repeats(columns)
    invariant every column: Column {
      columns.has(column)
        == (not expanded.is_replaced(column.term)
          and any done in 0..position { belongs(column, expanded.terms.list, variables, done) })
    }

    invariant every column in columns {
      expanded.terms.list[..position].has(column.term)
        and are_for(column.parts, column.term.variables)
    }

    if expanded.is_replaced(term) { continue }
    own = columns_of(expanded.terms.list, variables, position, max_columns - columns.size)
      else fail TooManyColumns { term: expanded.label(term) }
    prove every earlier in columns {
      every later in own { not are_alike(earlier.parts, later.parts) }
    } by {
      prove earlier.term != term
      alike_columns_share_a_term(earlier, later)
    }

    columns.append(own)
  }

  columns
}

// There's a column for each way to pick a role for every variable. The first varies fastest. This
// is none if they'd need more than `room`.
fn columns_of(terms: [Term], variables: [Variable], position: Int, room: Int) -> List<Column>? {
  proved require are_simplest_first(terms)
  claim if result is some(columns) {
    every column: Column {
      columns.has(column) == belongs(column, terms, variables, position)
    }
  }

  claim if result is some(columns) {
    has_no_repeats(columns) and every column in columns {
      column.term == terms[position] and are_for(column.parts, column.term.variables)
    }
  }

  term = terms[position]
  var products: List<List<Part>> = [[]]
  for at, variable in term.variables {
    invariant all_differ(products)
    invariant every parts in products { are_for(parts, term.variables[..at]) }
    invariant every parts: List<Part> {
      products.has(parts)
        == (are_for(parts, term.variables[..at])
          and every part in parts { fits(part, terms, variables, position) })
    }

    roles = roles_of(terms, variables, position, variable)
    if products.size * roles.size > room { return none }
    products = extended(products, roles.map(role => Part { variable, role }))
  }

  products.map(parts => Column { term, parts })
}

fn extended(products: [List<Part>], endings: [Part]) -> List<List<Part>> {
  proved require all_differ(products) and endings.all_distinct(part => part.level())
  proved require every a in products {
    every b in products { a.size == b.size }
  }

  claim all_differ(result)
  claim every longer: List<Part> {
    result.has(longer)
      == (longer.size > 0
        and products.has(longer[..longer.size - 1])
        and endings.has(longer[longer.size - 1]))
  }

  endings.flat_map(ending => products.map(parts => parts + [ending]))
}

fn roles_of(terms: [Term], variables: [Variable], position: Int, variable: Int) -> List<Role> {
  proved require are_simplest_first(terms)
    and 0 <= position < terms.size
    and terms[position].variables.has(variable)
  claim every role: Role {
    result.has(role) == fits(Part { variable, role }, terms, variables, position)
  }

  claim result.all_distinct(role => Part { variable, role }.level())

  kind = variables[variable].category else return [:amount]
  if is_baseline_covered(terms, variables, position, variable) {
    roles = kind.compared_levels().map(level => Role.compared(level))
    prove every level in 0..kind.levels.size {
      level == kind.baseline or roles.has(Role.compared(level))
    }

    roles
  } else {
    roles = List.filled_by(kind.levels.size, level => Role.within(level))
    prove every level in 0..kind.levels.size {
      roles[level] == Role.within(level) and roles.has(Role.within(level))
    }

    roles
  }
}

// A baseline needs no column in a term if an earlier term has all the rest of that term. So in
// price:city it needs none after price, which already gives the baseline city its slope.
fn is_baseline_covered(terms: [Term], variables: [Variable], position: Int, variable: Int) -> Bool {
  proved require are_simplest_first(terms)
    and 0 <= position < terms.size
    and terms[position].variables.has(variable)
  proved require is_category(variables, variable)
  claim result == drops_baseline(terms, variables, position, variable)

  if stand_in_for_intercept(terms, variables) == some((position, variable)) { return false }
  rest = terms[position].variables.filter(other => other != variable)
  terms[..position].any(earlier => rest.all(other => earlier.variables.has(other)))
}

// With no intercept, the first category keeps all its levels. This gives its term and variable.
fn stand_in_for_intercept(terms: [Term], variables: [Variable]) -> (Int, Int)? {
  proved require are_simplest_first(terms)
  claim if result is some((position, variable)) {
    0 <= position < terms.size
      and not terms.any(term => term.is_intercept())
      and not follows_a_category(terms, variables, position, variable)
  }

  for position, term in terms {
    invariant every earlier in terms[..position] {
      not earlier.is_intercept()
        and every other in earlier.variables { not is_category(variables, other) }
    }

    if term.is_intercept() { return none }
    for variable in term.variables {
      if variables[variable].category is not none { return (position, variable) }
    }
  }

  none
}
