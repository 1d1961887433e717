// The columns that fixed effects or earlier columns make, each with the evidence.
import fields
import extra/data_table
import ./names { ColumnName, EffectName }
import ../model/design { Design }
import ../numbers/number
import ../redundancy/entries
import ../redundancy/findings { Finding }
import ../redundancy/verdicts { Audit }

// Any more would push the explanations off the screen.
const shown_at_first = 3

data Working { line: Int, groups: Text, sum: Text, value: Text }
Working is fields.Fields

pub view Duplicates(model: Design, checked: Audit, found: [Finding]) {
  var shows_all = false

  if found.is_empty() { return }
  <div class="findings">
    for finding in found.first_items(if @shows_all { found.size } else { shown_at_first }) {
      <Evidence model={model} checked={checked} finding={finding}/>
    }
    if found.size > shown_at_first {
      <button class="link" on.click={@shows_all = not @shows_all}>
        if @shows_all { "Show fewer" } else { "Show all {found.size}" }
      </button>
    }
  </div>
}

view Evidence(model: Design, checked: Audit, finding: Finding) {
  var is_open = false

  <div class="finding {finding.severity.name}">
    <header>
      <span class="verdict">{finding.severity.label}</span>
      if finding.severity == :too_few_rows {
        <ColumnName model={model} column={finding.column}/>
      } else {
        <Equation model={model} finding={finding}/>
      }
    </header>
    <p>
      <span class="reason">{finding.reason}</span>
      " "
      if finding.severity.is_exact() {
        <button
          class="link"
          aria-label="Check every row of {model.name(finding.column)}"
          aria-expanded={@is_open}
          on.click={@is_open = not @is_open}
        >
          "Check every row"
        </button>
      }
    </p>
    if @is_open and finding.severity.is_exact() {
      <RowByRow model={model} checked={checked} finding={finding}/>
    }
  </div>
}

pub view Equation(model: Design, finding: Finding) {
  live pieces = finding.sum()

  <code class="equation">
    <ColumnName model={model} column={finding.column}/>
    " {finding.relation()} "
    for piece in @pieces key piece.operand {
      "{piece.prefix}"
      match piece.operand {
        :column(column) => <ColumnName model={model} column={column}/>
        :effect(effect) => <EffectName model={model} effect={effect}/>
        :zero => "0"
      }
    }
  </code>
}

view RowByRow(model: Design, checked: Audit, finding: Finding) {
  live rows = List.filled_by(checked.rows.size, at => working_on(model, checked, finding, at))
  live columns = [
    data_table.column("line", "Line", sortable: false),
    data_table.column("groups", "Its groups", sortable: false),
    data_table.column("sum", "The combination", sortable: false, cell_class: "wrap"),
    data_table.column("value", model.name(finding.column), sortable: false),
  ].filter(column => column.field != "groups" or not finding.effects.is_empty())
  live table = data_table.table(@rows, row => "{row.line}", @columns)

  <data_table.Table
    table={@table}
    label="The combination on every row"
    cards={false}
    class="figures"
  />
  if @table.page_count > 1 { <data_table.Footer table={@table}/> }
}

fn working_on(model: Design, checked: Audit, finding: Finding, at: Int) -> Working {
  if checked.verdicts[finding.column] is :constant_within(effect) {
    return rounded_working_on(model, checked, finding.column, effect, at)
  }

  values = findings.group_values(checked, finding.column, at)
  groups = List.filled_by(values.size, position => {
    "{labeled_group(model, checked, finding.effects[position], at)} = {values[position].full_text()}"
  })

  Working {
    line: checked.lines[at],
    groups: groups.join(", "),
    sum: finding.working(checked.rows[at], values),
    value: "= {checked.rows[at][finding.column].full_text()}",
  }
}

// A group's value is written as on its first row. A few digits alone could hide a difference.
fn rounded_working_on(model: Design, checked: Audit, column: Int, effect: Int, at: Int) -> Working {
  first = checked.groups[effect].first_with(at)
  parts = model.columns[column].parts
  value = entries.product_on(model, parts, first).text()
  roughly = if checked.rows[first][column] is :rounded(size) {
    " ≈ {number.rough_text(size)}"
  } else {
    ""
  }

  Working {
    line: checked.lines[at],
    groups: "{labeled_group(model, checked, effect, at)} = {value}{roughly}",
    sum: value,
    value: "= {entries.product_on(model, parts, at).text()}",
  }
}

// A name such as city[Austin].
fn labeled_group(model: Design, checked: Audit, effect: Int, at: Int) -> Text {
  own = model.groupings[effect]
  "{own.label}[{own.group_name(checked.groups[effect].of_row[at])}]"
}
