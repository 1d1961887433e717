// The columns themselves, filled in from the sample rows.
import browser
import csv
import fields
import icons { Icon }
import extra/data_table
import ../model/design { Design }
import ../redundancy/findings { Finding }
import ../redundancy/verdicts { Audit }

data Entry { line: Int, position: Int }
Entry is fields.Fields

pub view Matrix(model: Design, checked: Audit, flagged: [Finding]) {
  live entries =
    List.filled_by(checked.rows.size, position => Entry { line: checked.lines[position], position })

  // A column of the model is known to the table by its position, and a fixed effect by | and its
  // own.
  live effects = List.filled_by(
    model.groupings.size,
    effect => data_table.column(
      "|{effect}",
      heading(model, effect),
      cell_class: shade_of_effect(flagged, effect),
      has_data: false,
    ),
  )
  live columns = [data_table.column("line", "Line", sortable: false)].list()
    + @effects
    + List.filled_by(
      model.columns.size,
      column => data_table.column(
        "{column}",
        model.name(column),
        numeric: true,
        cell_class: shade(flagged, column),
        has_data: false,
      ),
    )
  live table = data_table.table(@entries, entry => "{entry.line}", @columns)

  <header>
    <p class="note">
      "What the regression really sees."
      if not flagged.is_empty() {
        " Red columns are redundant, blue ones make them, and amber ones are only close."
      }
      if flagged.any(finding => finding.severity == :absorbed) { " Purple ones are absorbed." }
      if flagged.any(finding => finding.severity == :too_few_rows) {
        " Gray ones have too few rows."
      }
    </p>
    <button
      class="small"
      on.click={Files.download(File([as_csv(model, checked)], "design-matrix.csv"))}
    >
      <Icon name={icons.download}/>"Download CSV"
    </button>
  </header>
  <data_table.Table
    table={@table}
    label="Design matrix"
    cards={false}
    class="figures matrix pin-first"
  >
    view cell(entry, field) {
      if field.to_int() is some(column) {
        value = checked.rows[entry.position][column]
        <span class.zero={value.is_exactly(0)}>{value.short_text()}</span>
      } else if field.strip_prefix("|")?.to_int() is some(effect) {
        "{group_cell(model, checked, effect, entry.position)}"
      } else {
        "{entry.line}"
      }
    }
  </data_table.Table>
  if @table.page_count > 1 { <data_table.Footer table={@table}/> }
}

// The same field may have a column too.
fn heading(model: Design, effect: Int) -> Text { "{model.groupings[effect].label} group" }

// A name such as Austin, since the heading says which fixed effect it's of.
fn group_cell(model: Design, checked: Audit, effect: Int, row: Int) -> Text {
  model.groupings[effect].group_name(checked.groups[effect].of_row[row])
}

fn shade_of_effect(flagged: [Finding], effect: Int) -> HtmlName? {
  is_used = flagged.any(finding => finding.severity.is_exact() and finding.effects.has(effect))
  if is_used { "maker" } else { none }
}

fn shade(flagged: [Finding], column: Int) -> HtmlName? {
  exact = flagged.filter(finding => finding.severity == :redundant)
  if exact.any(finding => finding.column == column) { return "made" }
  if not findings.dropped_onto(exact, column).is_empty() { return "maker" }
  own = try flagged.first_where(finding => finding.column == column)
  if own.severity == :absorbed { return "absorbed" }
  if own.severity == :too_few_rows { "short-of-rows" } else { "almost-made" }
}

fn as_csv(model: Design, checked: Audit) -> Text {
  var writer = csv.Writer.for_people(',')
  headings = List.filled_by(model.groupings.size, effect => heading(model, effect))
  writer.write_row(headings + List.filled_by(model.columns.size, column => model.name(column)))
  for at, row in checked.rows {
    groups = List.filled_by(headings.size, effect => group_cell(model, checked, effect, at))
    writer.write_row(groups + row.map(value => "{value.to_float()}"))
  }

  writer.take_text()
}
