// Fills the columns in from the sample rows, and gives each a verdict.
import ./absorption
import ./closeness { Approximation }
import ./combination { Combination, Groups, reproduces }
import ./constancy
import ./constancy_rules { is_absorber_of }
import ./entries { Hole }
import ./matrix_rules { is_row_of }
import ../formula/calls
import ../formula/syntax { Node }
import ../model/design { Design }
import ../model/variables
import ../numbers/number { Number }
import ../sample/cells { Row }
import ../sample/sample { Sample }
import ../sample/stray_rules { has_word, has_written_number }
import ../sample/strays

pub type Check =
  | no_rows
  | missing_fields(List<Text>)
  // A value such as 1,200, in a field that's needed as a number.
  | marked_thousands(line: Int, field: Text, text: Text)
  // A combination has to hold on every row, so a row that can't be worked out stops the check.
  | incomplete(List<Hole>)
  | done(Audit)

pub type Verdict =
  | distinct
  | absorbed(Combination)
  // It's absorbed too, but it's rounded, so no fractions could be the values of its groups.
  | constant_within(effect: Int)
  | redundant(Combination)
  | too_few_rows
  | close(Approximation)

pub fn Verdict.is_absorbed(self) -> Bool { self is :absorbed(_) | :constant_within(_) }

spec fn absorber_in(verdict: Verdict) -> Int? {
  if verdict is :constant_within(effect) { effect } else { none }
}

pub type Audit {
  pub readonly lines: List<Int>,
  pub readonly rows: List<List<Number>>,
  // One for each fixed effect.
  pub readonly groups: List<Groups>,
  pub readonly verdicts: List<Verdict>,
}
  // A column is called redundant only with an exact combination that reproduces it on every row.
  claim every column in 0..@verdicts.size {
    if @verdicts[column] is :redundant(found) { reproduces(found, column, @rows, @groups) }
  }
  // It's called absorbed only with exact values for groups that do so without any column's help.
  claim every column in 0..@verdicts.size {
    if @verdicts[column] is :absorbed(found) {
      reproduces(found, column, @rows, @groups)
        and found.multiples.is_empty()
        and not found.effects.is_empty()
    }
  }
  // Any column at all could be made from as many others as there are rows, so that shows nothing.
  claim every verdict in @verdicts {
    if verdict is :redundant(found) { found.multiples.size < @rows.size }
  }
  // No combination uses a column that has too few rows.
  claim every verdict in @verdicts {
    if verdict is :redundant(found) {
      every multiple in found.multiples { @verdicts[multiple.column] is not :too_few_rows }
    }
  }

pub fn run(design: Design) -> Check {
  // No sample row is left out of the check, and each is there as itself, under its own line.
  claim if result is :done(audit) {
    audit.rows.size == design.table.rows.size > 0
      and audit.lines.size == audit.rows.size
      and every at, row in design.table.rows {
        audit.lines[at] == row.line and is_row_of(audit.rows[at], design, at)
      }
  }

  claim if result is :done(audit) { audit.verdicts.size == design.columns.size }

  // A rounded column is absorbed just when it never varies within one fixed effect's groups.
  claim if result is :done(audit) {
    every column, verdict in audit.verdicts {
      is_absorber_of(absorber_in(verdict), design, column, audit.rows, audit.groups)
    }
  }

  // Each row is checked in its own group of each fixed effect, so none of them is missing there.
  claim if result is :done(audit) {
    audit.groups.size == design.groupings.size and every effect, own in design.groupings {
      every at in 0..design.table.rows.size {
        own.of_row[at] == some(audit.groups[effect].of_row[at])
      }
    }
  }

  // A fit drops a row that has no outcome, so such rows are only checked if no row has one.
  claim if result is :done(_) and design.expansion.response is some(outcome) {
    design.table.rows.all(row => design.table.has_values(row, outcome.sources()))
      or not design.table.rows.any(row => design.table.has_values(row, outcome.sources()))
  }

  // Nor can it use a row that has a word for an outcome, where another row has a number.
  claim if result is :done(_) and design.expansion.response?.shape is some(:name(field)) {
    not design.table.rows.any(row => has_written_number(design.table, row, field))
      or not design.table.rows.any(row => has_word(design.table, row, field))
  }

  table = design.table
  if table.rows.is_empty() { return :no_rows }
  missing = missing_fields(design)
  if not missing.is_empty() { return :missing_fields(missing) }

  outcome = given_outcome(design)
  for field in fields_of_numbers(design, outcome) {
    if table.notation(field) is :marked_thousands(line, text) {
      return :marked_thousands(line, field, text)
    }
  }

  stray_texts = if outcome is some(given) { strays_in(given, table) } else { Map<Int, Text>() }
  var rows = List<List<Number>>(), holes = List<Hole>()
  for index, row in table.rows {
    invariant if holes.is_empty() {
      rows.size == index and every at in 0..index { is_row_of(rows[at], design, at) }
    }

    invariant if holes.is_empty() and outcome is some(given) {
      every at in 0..index { table.has_values(table.rows[at], given.sources()) }
    }

    invariant if holes.is_empty() and outcome is some(given) and is_bare_field(given) {
      every at in 0..index { not stray_texts.has(at) }
    }

    if design.groupings.filter_map(own => own.missing_on(index)).first() is some(name) {
      holes.push(Hole { line: row.line, name })
      continue
    }

    rows.push(entries.on_row(design, index) catch hole {
      holes.push(hole)
      continue
    })

    if outcome is some(given) {
      stray = stray_texts.get(index)
      if not has_outcome(given, table, row) or (stray is not none and is_bare_field(given)) {
        holes.push(Hole { line: row.line, name: given.label(), stray })
      }
    }
  }

  if not holes.is_empty() { return :incomplete(holes) }
  groups = design.groupings.map(own => Groups {
    count: own.groups.size,
    of_row: own.of_row.map(group => group else panic("a row with no group is a hole")),
  })

  absorbers = constancy.absorbers(design, rows, groups)
  :done(judge(table.rows.map(row => row.line), rows, groups, absorbers))
}

// `absorbers` has an item for each column, which is none unless it's rounded and absorbed.
fn judge(
  take lines: List<Int>,
  take rows: List<List<Number>>,
  take groups: List<Groups>,
  absorbers: [Int?],
) -> Audit {
  require not rows.is_empty()
  claim identical(result.rows, old rows)
    and result.lines == old lines
    and result.groups == old groups
  claim result.verdicts.size == absorbers.size
  claim every column, verdict in result.verdicts { absorber_in(verdict) == absorbers[column] }

  width = absorbers.size
  found = absorption.find(rows, width, groups)
  close = closeness.find(
    List.filled_by(width, column => if found.has(column) or absorbers[column] is not none {
      none
    } else {
      some(rows.map(row => row[column].to_float()))
    }),
    groups,
  )

  var verdicts = List<Verdict>()
  for column in 0..width {
    proposed: Verdict = if absorbers[column] is some(effect) {
      :constant_within(effect)
    } else if found.combinations.get(column) is some(exact) {
      if exact.multiples.is_empty() and not exact.effects.is_empty() {
        :absorbed(exact)
      } else {
        :redundant(exact)
      }
    } else if found.too_few_rows.has(column) {
      :too_few_rows
    } else if close.get(column) is some(fit) {
      :close(fit)
    } else {
      :distinct
    }

    // Rounded columns use up rows too, so one that the search relied on may have had too few.
    taken = columns_in(proposed)

    // The exact search has already counted the rows that its fixed effects use.
    rows_used = taken.size + if proposed is :close(fit) { fit.rows_used_by_effects } else { 0 }
    is_short = rows_used >= rows.size or taken.any(other => verdicts[other] is :too_few_rows)
    verdicts.push(if is_short { :too_few_rows } else { proposed })
  }

  Audit { lines, rows, groups, verdicts }
}

fn columns_in(verdict: Verdict) -> List<Int> {
  match verdict {
    :distinct | :absorbed(_) | :constant_within(_) | :too_few_rows => []
    :redundant(exact) => exact.multiples.map(multiple => multiple.column)
    :close(fit) => fit.columns()
  }
}

fn missing_fields(design: Design) -> List<Text> {
  needed = design.used_variables().flat_map(variable => design.variables[variable].node.sources())
  Set.of(design.expansion.effects.fields() + needed)
    .keys()
    .filter(field => not design.table.fields.has(field))
}

// These are all the fields that the formula uses, except where it just takes their levels.
fn fields_of_numbers(design: Design, outcome: Node?) -> List<Text> {
  var fields = List<Text>()
  if outcome is some(given) and (is_bare_field(given) or not variables.is_field(given)) {
    fields.append(given.sources())
  }

  for at in design.used_variables() {
    variable = design.variables[at]
    is_category = variable.category is not none
    if not (is_category and variables.is_field(variable.node)) {
      fields.append(variable.node.sources())
    }
  }

  fields
}

// True of trips and I(trips), but not of factor(trips) or log(trips).
fn is_bare_field(node: Node) -> Bool {
  is_category = node.shape is :call(function, _) and function.makes_category()
  variables.is_field(node) and not is_category
}

// The text that stands among the numbers of the outcome's fields, by the position of its row.
fn strays_in(outcome: Node, table: Sample) -> Map<Int, Text> {
  claim if outcome.shape is :name(field)
      and table.rows.any(row => has_written_number(table, row, field)) {
    every at, row in table.rows { result.has(at) or not has_word(table, row, field) }
  }

  var found = Map<Int, Text>()
  for field in outcome.sources() {
    for at, text in strays.all_in(table, field) { found[at] = text }
  }

  found
}

// An outcome that no row has isn't needed, since the columns don't depend on it.
fn given_outcome(design: Design) -> Node? {
  outcome = try design.expansion.response
  table = design.table
  if table.rows.any(row => table.has_values(row, outcome.sources())) { outcome } else { none }
}

fn has_outcome(outcome: Node, table: Sample, row: Row) -> Bool {
  if not table.has_values(row, outcome.sources()) { return false }

  // An outcome may be shorthand, such as a:b or a dot, which leaves nothing to work out.
  calls.check_variable(outcome) catch _ { return true }
  variables.cell_for(outcome, table, row) is not none
}
