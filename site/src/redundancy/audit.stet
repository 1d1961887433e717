// Fills the columns in from the sample rows, and gives each a verdict.
import ./closeness { Approximation }
import ./combination { Combination, reproduces }
import ./search
import ../model/design { Design }
import ../model/layout { Column, Part }
import ../numbers/number { Number }
import ../sample { Sample }

pub type Check =
  | no_rows
  | missing_fields(List<Text>)
  // A combination has to hold on every row, so a row that can't be worked out stops the check.
  | incomplete(List<Hole>)
  | done(Audit)

pub data Hole { line: Int, name: Text }

pub type Verdict = distinct | redundant(Combination) | close(Approximation)

pub type Audit {
  pub readonly lines: List<Int>,
  pub readonly rows: List<List<Number>>,
  pub readonly verdicts: List<Verdict>,
}
  // A column is called redundant only with an exact combination that reproduces it on every row.
  claim every column in 0..@verdicts.size {
    if @verdicts[column] is :redundant(found) { reproduces(found, column, @rows) }
  }

pub fn run(design: Design, table: Sample) -> Check {
  // No sample row is left out of the check.
  claim if result is :done(audit) { audit.rows.size == table.rows.size > 0 }

  if table.rows.is_empty() { return :no_rows }
  missing = missing_fields(design, table)
  if not missing.is_empty() { return :missing_fields(missing) }

  var rows = List<List<Number>>(), holes = List<Hole>()
  for index, row in table.rows {
    rows.push(values_on(design, index, row.line) catch hole {
      holes.push(hole)
      continue
    })
  }

  if not holes.is_empty() { return :incomplete(holes) }
  :done(judge(table.rows.map(row => row.line), rows, design.columns.size))
}

fn judge(take lines: List<Int>, take rows: List<List<Number>>, width: Size) -> Audit {
  claim result.rows.size == rows.size

  found = search.find(rows, width)
  close = closeness.find(List.filled_by(width, column => if found.has(column) {
    none
  } else {
    some(rows.map(row => row[column].to_float()))
  }))

  var verdicts = List<Verdict>()
  for column in 0..width {
    verdicts.push(
      if found.get(column) is some(exact) {
        :redundant(exact)
      } else if close.get(column) is some(fit) {
        :close(fit)
      } else {
        :distinct
      }
    )
  }

  Audit { lines, rows, verdicts }
}

fn missing_fields(design: Design, table: Sample) -> List<Text> {
  needed = design.used_variables().flat_map(variable => design.variables[variable].node.sources())
  Set.of(needed).keys().filter(field => not table.fields.has(field))
}

fn values_on(design: Design, row: Int, line: Int) -> List<Number> fails Hole {
  List.filled_by(design.columns.size, column => {
    var product = number.whole(1)
    for part in design.columns[column].parts {
      value = value_of(design, part, row)
        else fail Hole { line, name: design.variables[part.variable].label }
      product = product.times(value) else fail Hole { line, name: design.name(column) }
    }

    product
  })
}

fn value_of(design: Design, part: Part, row: Int) -> Number? {
  cell = try design.variables[part.variable].cells[row]
  if part.role == :amount { return cell.number }
  number.whole(if cell.text == design.level_name(part) { 1 } else { 0 })
}
