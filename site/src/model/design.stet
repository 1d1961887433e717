// A formula's terms, variables and columns, which are all that the page explains.
import ./category { Category }
import ./column_rules { are_the_columns_of, has_no_repeats }
import ./grouping { Grouping }
import ./layout { Column, Part }
import ./variables { Choice, Variable }
import ../formula/expansion { Expansion }
import ../formula/terms { Term, are_simplest_first }
import ../sample/sample { Sample }

pub type Design {
  pub readonly expansion: Expansion,
  pub readonly variables: List<Variable>,
  pub readonly columns: List<Column>,
  // One for each fixed effect.
  pub readonly groupings: List<Grouping>,
  // The sample is kept here, so that no design can be checked against rows that aren't its own.
  // It's shared, since copying a large one at every key would slow typing down.
  pub readonly table: Frozen<Sample>,
}
  // A term and a column both know a variable by its position, so the two lists have to line up.
  claim @variables.size == @expansion.variables.size and every at, variable in @variables {
    identical(variable.node, @expansion.variables[at]) and variable.label == variable.node.label()
  }
  // An interaction appears once: no two columns multiply the same variables at the same levels,
  // and no two variables have the same name.
  claim has_no_repeats(@columns)
  claim @variables.all_distinct(variable => variable.label)
  // The columns are all those that R's rules call for, with each category's baseline, and no
  // others.
  claim are_the_columns_of(@columns, @expansion, @variables)
  // Beside fixed effects, the rules are those for a formula with an intercept.
  claim if @expansion.has_effects() { @expansion.terms.list.any(term => term.is_intercept()) }
  claim are_simplest_first(@expansion.terms.list)
  claim every variable in @variables {
    variable.is_read_from(@table) and variable.has_every_level()
  }
  claim @groupings.size == @expansion.effects.list.size
    and every at, own in @groupings { own.is_read_from(@expansion.effects.list[at], @table) }

pub fn build(formula: Str, table: Frozen<Sample>, choices: Map<Text, Choice>) -> Design {
  claim if succeeds { identical(result.table, table) }
  claim if succeeds { follows_chosen_baselines(result, choices) }

  expanded = expansion.expand(formula, table.fields)
  described = expanded.variables.map(
    node => variables.describe(node, table, choices.get(node.label()) else Choice {})
  )

  columns = layout.columns_for(expanded, described)
  groupings = expanded.effects.list.map(effect => grouping.of(effect, table))
  Design { expansion: expanded, variables: described, columns, groupings, table }
}

// A level that the person chose is the baseline, and no column measures it against another.
spec fn follows_chosen_baselines(design: Design, choices: Map<Text, Choice>) -> Bool {
  every position, variable in design.variables {
    if variable.category is some(kind) and choices.get(variable.label) is some(choice) {
      every level, name in kind.levels {
        if name == choice.baseline {
          kind.baseline == level and design.columns.all(column => not column.parts.has(Part {
            variable: position,
            role: :compared(level),
          }))
        }
      }
    }
  }
}

pub fn Design.terms(self) -> [Term] { @expansion.terms.list }

pub fn Design.outcome(self) -> Text {
  if @expansion.response is some(response) { return response.label() }
  is_y_taken = @variables.any(variable => variable.node.sources().has("y"))
    or @expansion.effects.fields().has("y")
  if is_y_taken { "(outcome)" } else { "y" }
}

// A variable can be written and then subtracted, which leaves it out of the model.
pub fn Design.used_variables(self) -> List<Int> {
  Set.of(@terms().flat_map(term => term.variables)).keys().sorted()
}

pub fn Design.category(self, variable: Int) -> read Category {
  @variables[variable].category else panic("only a category has levels")
}

// False if every level of the category has a column wherever it appears.
pub fn Design.has_baseline(self, variable: Int) -> Bool {
  @columns.any(column => column.part_for(variable)?.role is some(:compared(_)))
}

// A name such as price:city[Boston].
pub fn Design.name(self, column: Int) -> Text {
  parts = @columns[column].parts
  if parts.is_empty() { "(Intercept)" } else { parts.map(part => @part_name(part)).join(":") }
}

pub fn Design.part_name(self, part: Part) -> Text {
  label = @variables[part.variable].label
  if part.role == :amount { label } else { "{label}[{@level_name(part)}]" }
}

pub fn Design.level_name(self, part: Part) -> Str {
  @category(part.variable).levels[part.level() else panic("only a category has levels")]
}

// Beside an intercept, a category that's a term by itself has a column for every level but one, and
// that one is its baseline.
pub proof fn only_the_baseline_is_left_out(design: Design, term: Term, kind: Category, level: Int) {
  require design.terms().any(other => other.is_intercept())
  require design.terms().has(term) and term.variables.size == 1
  require design.variables.get(term.variables[0])?.category == kind
  require 0 <= level < kind.levels.size
  claim (level != kind.baseline) == any column in design.columns {
    column.parts is [only] and only.variable == term.variables[0] and only.level() == level
  }

  own = Column { term, parts: [Part { variable: term.variables[0], role: :compared(level) }] }
  prove level == kind.baseline or design.columns.has(own)
}

// Nor has an interaction a column for the baseline, if the rest of it is a term too, as price is in
// price * city.
pub proof fn no_interaction_has_the_baseline(
  design: Design,
  column: Column,
  part: Part,
  kind: Category,
) {
  require design.terms().any(other => other.is_intercept())
  require design.columns.has(column) and column.parts.has(part)
  require design.variables.get(part.variable)?.category == kind
  require any rest in design.terms() {
    rest.variables == column.term.variables.filter(other => other != part.variable)
  }

  claim part.role is :compared(level) and level != kind.baseline
}
