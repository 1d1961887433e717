// Turns terms into columns, by the rules of R's model.matrix with its default treatment contrasts.
import ./category { Category }
import ./variables { Choice, Variable }
import ../formula/expansion { Expansion }
import ../formula/terms { Term }
import ../sample { Sample }

pub const max_columns = 200

pub data TooManyColumns { term: Text }

pub data Design { expansion: Expansion, variables: List<Variable>, columns: List<Column> }

// A column is the product of its parts, so the intercept has none.
pub data Column { term: Term, parts: List<Part> }
pub data Part { variable: Int, role: Role }

pub type Role =
  // A number, as it is.
  | amount
  // 1 for this level and otherwise 0, in a term where the baseline has no column.
  | compared(level: Int)
  // The same, in a term where every level has a column.
  | within(level: Int)

pub fn Part.level(self) -> Int? {
  match @role {
    :amount => none
    :compared(level) | :within(level) => level
  }
}

pub fn Column.part_for(self, variable: Int) -> Part? {
  @parts.first_where(part => part.variable == variable)
}

pub fn build(formula: Str, table: Sample, choices: Map<Text, Choice>) -> Design {
  expanded = expansion.expand(formula, table.fields)
  described = expanded.variables.map(
    node => variables.describe(node, table, choices.get(node.label()) else Choice {})
  )

  var design = Design { expansion: expanded, variables: described, columns: [] }
  for position in 0..design.terms().size { design.columns.append(design.columns_of(position)) }
  design
}

pub fn Design.terms(self) -> [Term] { @expansion.terms.list }

pub fn Design.outcome(self) -> Text { @expansion.response?.label() else "y" }

// A variable can be written and then subtracted, which leaves it out of the model.
pub fn Design.used_variables(self) -> List<Int> {
  Set.of(@terms().flat_map(term => term.variables)).keys().sorted()
}

pub fn Design.category(self, variable: Int) -> read Category {
  @variables[variable].category else panic("only a category has levels")
}

// False if every level of the category has a column wherever it appears.
pub fn Design.has_baseline(self, variable: Int) -> Bool {
  @columns.any(column => column.part_for(variable)?.role is some(:compared(_)))
}

// A name such as price:city[Boston].
pub fn Design.name(self, column: Int) -> Text {
  parts = @columns[column].parts
  if parts.is_empty() { "(Intercept)" } else { parts.map(part => @part_name(part)).join(":") }
}

pub fn Design.part_name(self, part: Part) -> Text {
  label = @variables[part.variable].label
  if part.role == :amount { label } else { "{label}[{@level_name(part)}]" }
}

pub fn Design.level_name(self, part: Part) -> Str {
  @category(part.variable).levels[part.level() else panic("only a category has levels")]
}

// There's a column for each way to pick a role for every variable. The first varies fastest.
fn Design.columns_of(self, position: Int) -> List<Column> {
  term = @terms()[position]
  var products: List<List<Part>> = [[]]
  for variable in term.variables {
    roles = @roles(position, variable)
    if @columns.size + products.size * roles.size > max_columns {
      fail TooManyColumns { term: @expansion.label(term) }
    }

    products = roles.flat_map(role => products.map(parts => parts + [Part { variable, role }]))
  }

  products.map(parts => Column { term, parts })
}

fn Design.roles(self, position: Int, variable: Int) -> List<Role> {
  kind = @variables[variable].category else return [:amount]
  if @is_baseline_covered(position, variable) {
    kind.compared_levels().map(level => Role.compared(level))
  } else {
    List.filled_by(kind.levels.size, level => Role.within(level))
  }
}

// A baseline needs no column in a term if an earlier term has all the rest of that term. So in
// price:city it needs none after price, which already gives the baseline city its slope.
fn Design.is_baseline_covered(self, position: Int, variable: Int) -> Bool {
  if @stand_in_for_intercept() == some((position, variable)) { return false }
  rest = @terms()[position].variables.filter(other => other != variable)
  @terms()[..position].any(earlier => rest.all(other => earlier.variables.has(other)))
}

// With no intercept, the first category keeps all its levels. This gives its term and variable.
fn Design.stand_in_for_intercept(self) -> (Int, Int)? {
  for position, term in @terms() {
    if term.is_intercept() { return none }
    for variable in term.variables {
      if @variables[variable].category is not none { return (position, variable) }
    }
  }

  none
}
