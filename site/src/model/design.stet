// A formula's terms, variables and columns, which are all that the page explains.
import ./category { Category }
import ./layout { Column, Part, has_no_repeats }
import ./variables { Choice, Variable }
import ../formula/expansion { Expansion }
import ../formula/terms { Term }
import ../sample { Sample }

pub type Design {
  pub readonly expansion: Expansion,
  pub readonly variables: List<Variable>,
  pub readonly columns: List<Column>,
}
  // An interaction appears once: no two columns multiply the same variables at the same levels,
  // and no two variables have the same name.
  claim has_no_repeats(@columns)
  claim @variables.all_distinct(variable => variable.label)

pub fn build(formula: Str, table: Sample, choices: Map<Text, Choice>) -> Design {
  expanded = expansion.expand(formula, table.fields)
  described = expanded.variables.map(
    node => variables.describe(node, table, choices.get(node.label()) else Choice {})
  )

  columns = layout.columns_for(expanded, described)
  Design { expansion: expanded, variables: described, columns }
}

pub fn Design.terms(self) -> [Term] { @expansion.terms.list }

pub fn Design.outcome(self) -> Text { @expansion.response?.label() else "y" }

// A variable can be written and then subtracted, which leaves it out of the model.
pub fn Design.used_variables(self) -> List<Int> {
  Set.of(@terms().flat_map(term => term.variables)).keys().sorted()
}

pub fn Design.category(self, variable: Int) -> read Category {
  @variables[variable].category else panic("only a category has levels")
}

// False if every level of the category has a column wherever it appears.
pub fn Design.has_baseline(self, variable: Int) -> Bool {
  @columns.any(column => column.part_for(variable)?.role is some(:compared(_)))
}

// A name such as price:city[Boston].
pub fn Design.name(self, column: Int) -> Text {
  parts = @columns[column].parts
  if parts.is_empty() { "(Intercept)" } else { parts.map(part => @part_name(part)).join(":") }
}

pub fn Design.part_name(self, part: Part) -> Text {
  label = @variables[part.variable].label
  if part.role == :amount { label } else { "{label}[{@level_name(part)}]" }
}

pub fn Design.level_name(self, part: Part) -> Str {
  @category(part.variable).levels[part.level() else panic("only a category has levels")]
}
