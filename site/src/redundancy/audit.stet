// Fills the columns in from the sample rows, and gives each a verdict.
import ./absorption
import ./closeness { Approximation }
import ./combination { Combination, Groups, reproduces }
import ./constancy
import ./constancy_rules { is_absorber_of }
import ./entries { Hole }
import ./matrix_rules { is_row_of }
import ./outcome
import ../model/design { Design }
import ../model/variables
import ../numbers/number { Number }
import ../sample/stray_rules { has_word, has_written_number }

pub type Check =
  | no_rows
  | missing_fields(List<Text>)
  // A value such as 1,200, in a field that's needed as a number.
  | marked_thousands(line: Int, field: Text, text: Text)
  // A combination has to hold on every row, so a row that can't be worked out stops the check.
  | incomplete(List<Hole>)
  | done(Audit)

pub type Verdict =
  | distinct
  | absorbed(Combination)
  // It's absorbed too, but it's rounded, so no fractions could be the values of its groups.
  | constant_within(effect: Int)
  | redundant(Combination)
  | too_few_rows
  | close(Approximation)

pub fn Verdict.is_absorbed(self) -> Bool { self is :absorbed(_) | :constant_within(_) }

spec fn absorber_in(verdict: Verdict) -> Int? {
  if verdict is :constant_within(effect) { effect } else { none }
}

pub type Audit {
  pub readonly lines: List<Int>,
  pub readonly rows: List<List<Number>>,
  // One for each fixed effect.
  pub readonly groups: List<Groups>,
  pub readonly verdicts: List<Verdict>,
}
  // A column is called redundant only with an exact combination that reproduces it on every row.
  claim every column in 0..@verdicts.size {
    if @verdicts[column] is :redundant(found) { reproduces(found, column, @rows, @groups) }
  }
  // It's called absorbed only with exact values for groups that do so without any column's help.
  claim every column in 0..@verdicts.size {
    if @verdicts[column] is :absorbed(found) {
      reproduces(found, column, @rows, @groups)
        and found.multiples.is_empty()
        and not found.effects.is_empty()
    }
  }
  // Any column at all could be made from as many others as there are rows, so that shows nothing.
  claim every verdict in @verdicts {
    if verdict is :redundant(found) { found.multiples.size < @rows.size }
  }
  // No combination uses a column that has too few rows.
  claim every verdict in @verdicts {
    if verdict is :redundant(found) {
      every multiple in found.multiples { @verdicts[multiple.column] is not :too_few_rows }
    }
  }

pub fn run(design: Design) -> Check {
  // No sample row is left out of the check, and each is there as itself, under its own line.
  claim if result is :done(audit) {
    audit.rows.size == design.table.rows.size > 0
      and audit.lines.size == audit.rows.size
      and every at, row in design.table.rows {
        audit.lines[at] == row.line and is_row_of(audit.rows[at], design, at)
      }
  }

  claim if result is :done(audit) { audit.verdicts.size == design.columns.size }

  // A rounded column is absorbed just when it never varies within one fixed effect's groups.
  claim if result is :done(audit) {
    every column, verdict in audit.verdicts {
      is_absorber_of(absorber_in(verdict), design, column, audit.rows, audit.groups)
    }
  }

  // Each row is checked in its own group of each fixed effect, so none of them is missing there.
  claim if result is :done(audit) {
    audit.groups.size == design.groupings.size and every effect, own in design.groupings {
      every at in 0..design.table.rows.size {
        own.of_row[at] == some(audit.groups[effect].of_row[at])
      }
    }
  }

  // A fit drops a row that has no outcome, so such rows are only checked if no row has one.
  claim if result is :done(_) and design.expansion.response is some(response) {
    design.table.rows.all(row => design.table.has_values(row, response.sources()))
      or not design.table.rows.any(row => design.table.has_values(row, response.sources()))
  }

  // Nor can it use a row that has a word for an outcome, where another row has a number.
  claim if result is :done(_) and design.expansion.response?.shape is some(:name(field)) {
    not design.table.rows.any(row => has_written_number(design.table, row, field))
      or not design.table.rows.any(row => has_word(design.table, row, field))
  }

  if refusal(design) is some(why) { return why }

  var rows = List<List<Number>>(), holes = List<Hole>()
  outcome_holes = outcome.holes(design)
  for index, outcome_hole in outcome_holes {
    invariant if holes.is_empty() {
      rows.size == index and every at in 0..index {
        is_row_of(rows[at], design, at) and outcome_holes[at] is none
      }
    }

    rows.push(complete_row(design, index, outcome_hole) catch hole {
      holes.push(hole)
      continue
    })
  }

  if not holes.is_empty() { return :incomplete(holes) }
  groups = design.groupings.map(own => Groups {
    count: own.groups.size,
    of_row: own.of_row.map(group => group else panic("a row with no group is a hole")),
  })

  absorbers = constancy.absorbers(design, rows, groups)
  :done(judge(design.table.rows.map(row => row.line), rows, groups, absorbers))
}

// `absorbers` has an item for each column, which is none unless it's rounded and absorbed.
fn judge(
  take lines: List<Int>,
  take rows: List<List<Number>>,
  take groups: List<Groups>,
  absorbers: [Int?],
) -> Audit {
  require not rows.is_empty()
  claim identical(result.rows, old rows)
    and result.lines == old lines
    and result.groups == old groups
  claim result.verdicts.size == absorbers.size
  claim every column, verdict in result.verdicts { absorber_in(verdict) == absorbers[column] }

  width = absorbers.size
  found = absorption.find(rows, width, groups)
  close = closeness.find(
    List.filled_by(width, column => if found.has(column) or absorbers[column] is not none {
      none
    } else {
      some(rows.map(row => row[column].to_float()))
    }),
    groups,
  )

  var verdicts = List<Verdict>()
  for column in 0..width {
    proposed: Verdict = if absorbers[column] is some(effect) {
      :constant_within(effect)
    } else if found.combinations.get(column) is some(exact) {
      if exact.multiples.is_empty() and not exact.effects.is_empty() {
        :absorbed(exact)
      } else {
        :redundant(exact)
      }
    } else if found.too_few_rows.has(column) {
      :too_few_rows
    } else if close.get(column) is some(fit) {
      :close(fit)
    } else {
      :distinct
    }

    // Rounded columns use up rows too, so one that the search relied on may have had too few.
    taken = columns_in(proposed)

    // The exact search has already counted the rows that its fixed effects use.
    rows_used = taken.size + if proposed is :close(fit) { fit.rows_used_by_effects } else { 0 }
    is_short = rows_used >= rows.size or taken.any(other => verdicts[other] is :too_few_rows)
    verdicts.push(if is_short { :too_few_rows } else { proposed })
  }

  Audit { lines, rows, groups, verdicts }
}

fn columns_in(verdict: Verdict) -> List<Int> {
  match verdict {
    :distinct | :absorbed(_) | :constant_within(_) | :too_few_rows => []
    :redundant(exact) => exact.multiples.map(multiple => multiple.column)
    :close(fit) => fit.columns()
  }
}

// Why the sample can't be checked, whichever of its rows are complete.
fn refusal(design: Design) -> Check? {
  if design.table.rows.is_empty() { return Check.no_rows }
  missing = missing_fields(design)
  if not missing.is_empty() { return Check.missing_fields(missing) }

  for field in fields_of_numbers(design) {
    if design.table.notation(field) is :marked_thousands(line, text) {
      return Check.marked_thousands(line, field, text)
    }
  }

  none
}

fn missing_fields(design: Design) -> List<Text> {
  needed = design.used_variables().flat_map(variable => design.variables[variable].node.sources())
  Set.of(design.expansion.effects.fields() + needed)
    .keys()
    .filter(field => not design.table.fields.has(field))
}

// These are all the fields that the formula uses, except where it just takes their levels.
fn fields_of_numbers(design: Design) -> List<Text> {
  var fields = outcome.fields_of_numbers(design)
  for at in design.used_variables() {
    variable = design.variables[at]
    is_category = variable.category is not none
    if not (is_category and variables.is_field(variable.node)) {
      fields.append(variable.node.sources())
    }
  }

  fields
}

// A row with several holes is known by the first: in a fixed effect, a column, or the outcome.
fn complete_row(design: Design, at: Int, outcome_hole: Hole?) -> List<Number> fails Hole {
  claim if succeeds { is_row_of(result, design, at) and outcome_hole is none }

  if design.groupings.filter_map(own => own.missing_on(at)).first() is some(name) {
    fail Hole { line: design.table.rows[at].line, name }
  }

  row = entries.on_row(design, at)
  if outcome_hole is some(hole) { fail hole }
  row
}
