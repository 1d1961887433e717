// Checks a design against its sample rows. That ends in a verdict on each column, or else in what
// kept the rows from being checked.
import ./combination { Groups }
import ./constancy
import ./constancy_rules { is_absorber_of }
import ./entries { Hole }
import ./matrix_rules { is_row_of }
import ./outcome
import ./verdicts { Audit, absorber_in }
import ../model/design { Design }
import ../model/variables
import ../numbers/number { Number }
import ../sample/stray_rules { has_word, has_written_number }

pub type Check =
  | no_rows
  | missing_fields(List<Text>)
  // A value such as 1,200, in a field that's needed as a number.
  | marked_thousands(line: Int, field: Text, text: Text)
  // A combination has to hold on every row, so a row that can't be worked out stops the check.
  | incomplete(List<Hole>)
  | done(Audit)

pub fn run(design: Design) -> Check {
  // No sample row is left out of the check, and each is there as itself, under its own line.
  claim if result is :done(audit) {
    audit.rows.size == design.table.rows.size > 0
      and audit.lines.size == audit.rows.size
      and every at, row in design.table.rows {
        audit.lines[at] == row.line and is_row_of(audit.rows[at], design, at)
      }
  }

  claim if result is :done(audit) { audit.verdicts.size == design.columns.size }

  // A rounded column is absorbed just when it never varies within one fixed effect's groups.
  claim if result is :done(audit) {
    every column, verdict in audit.verdicts {
      is_absorber_of(absorber_in(verdict), design, column, audit.rows, audit.groups)
    }
  }

  // Each row is checked in its own group of each fixed effect, so none of them is missing there.
  claim if result is :done(audit) {
    audit.groups.size == design.groupings.size and every effect, own in design.groupings {
      every at in 0..design.table.rows.size {
        own.of_row[at] == some(audit.groups[effect].of_row[at])
      }
    }
  }

  // A fit drops a row that has no outcome, so such rows are only checked if no row has one.
  claim if result is :done(_) and design.expansion.response is some(response) {
    design.table.rows.all(row => design.table.has_values(row, response.sources()))
      or not design.table.rows.any(row => design.table.has_values(row, response.sources()))
  }

  // Nor can it use a row that has a word for an outcome, where another row has a number.
  claim if result is :done(_) and design.expansion.response?.shape is some(:name(field)) {
    not design.table.rows.any(row => has_written_number(design.table, row, field))
      or not design.table.rows.any(row => has_word(design.table, row, field))
  }

  if refusal(design) is some(why) { return why }

  var rows = List<List<Number>>(), holes = List<Hole>()
  outcome_holes = outcome.holes(design)
  for index, outcome_hole in outcome_holes {
    invariant if holes.is_empty() {
      rows.size == index and every at in 0..index {
        is_row_of(rows[at], design, at) and outcome_holes[at] is none
      }
    }

    rows.push(complete_row(design, index, outcome_hole) catch hole {
      holes.push(hole)
      continue
    })
  }

  if not holes.is_empty() { return :incomplete(holes) }
  groups = design.groupings.map(own => Groups {
    count: own.groups.size,
    of_row: own.of_row.map(group => group else panic("a row with no group is a hole")),
  })

  absorbers = constancy.absorbers(design, rows, groups)
  :done(verdicts.judge(design.table.rows.map(row => row.line), rows, groups, absorbers))
}

// Why the sample can't be checked, whichever of its rows are complete.
fn refusal(design: Design) -> Check? {
  if design.table.rows.is_empty() { return Check.no_rows }
  missing = missing_fields(design)
  if not missing.is_empty() { return Check.missing_fields(missing) }

  for field in fields_of_numbers(design) {
    if design.table.notation(field) is :marked_thousands(line, text) {
      return Check.marked_thousands(line, field, text)
    }
  }

  none
}

fn missing_fields(design: Design) -> List<Text> {
  needed = design.used_variables().flat_map(variable => design.variables[variable].node.sources())
  Set.of(design.expansion.effects.fields() + needed)
    .keys()
    .filter(field => not design.table.fields.has(field))
}

// These are all the fields that the formula uses, except where it just takes their levels.
fn fields_of_numbers(design: Design) -> List<Text> {
  var fields = outcome.fields_of_numbers(design)
  for at in design.used_variables() {
    variable = design.variables[at]
    is_category = variable.category is not none
    if not (is_category and variables.is_field(variable.node)) {
      fields.append(variable.node.sources())
    }
  }

  fields
}

// A row with several holes is known by the first: in a fixed effect, a column, or the outcome.
fn complete_row(design: Design, at: Int, outcome_hole: Hole?) -> List<Number> fails Hole {
  claim if succeeds { is_row_of(result, design, at) and outcome_hole is none }

  if design.groupings.filter_map(own => own.missing_on(at)).first() is some(name) {
    fail Hole { line: design.table.rows[at].line, name }
  }

  row = entries.on_row(design, at)
  if outcome_hole is some(hole) { fail hole }
  row
}
