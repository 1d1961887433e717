// What the check asks of a formula's outcome. No column depends on it, but a fit would drop a row
// without a usable one, and that row might be all that breaks a combination.
import ./entries { Hole }
import ../formula/calls
import ../formula/syntax { Node }
import ../model/design { Design }
import ../model/variables
import ../sample/sample { Sample }
import ../sample/stray_rules { has_word, has_written_number }
import ../sample/strays

// How an outcome comes from its fields.
type Form =
  // It's a field as it stands, as in trips or I(trips).
  | bare_field
  // It's a field's levels, as in factor(trips).
  | levels
  // It's worked out, as in log(trips) or I(trips == 10).
  | calculation
  // It's something like a:b or a dot, which leaves nothing to work out.
  | shorthand

// The fields in which a value such as 1,200 would keep a fit from reading the outcome.
pub fn fields_of_numbers(design: Design) -> List<Text> {
  node = given(design) else return []
  if form_of(node) == :levels { [] } else { node.sources() }
}

// There's an item for each sample row, which is none unless its outcome is a hole.
pub fn holes(design: Design) -> List<Hole?> {
  claim result.size == design.table.rows.size

  // With no holes, either every row has the outcome's fields or none does.
  claim if result.all(hole => hole is none) and design.expansion.response is some(node) {
    design.table.rows.all(row => design.table.has_values(row, node.sources()))
      or not design.table.rows.any(row => design.table.has_values(row, node.sources()))
  }

  // Nor does a bare field mix words with numbers.
  claim if result.all(hole => hole is none)
      and design.expansion.response?.shape is some(:name(field)) {
    not design.table.rows.any(row => has_written_number(design.table, row, field))
      or not design.table.rows.any(row => has_word(design.table, row, field))
  }

  table = design.table
  node = given(design) else return table.rows.map(_ => none)
  (form, texts) = (form_of(node), strays_in(node, table))
  List.filled_by(table.rows.size, at => {
    (row, stray) = (table.rows[at], texts.get(at))
    is_usable = table.has_values(row, node.sources()) and match form {
      :bare_field => stray is none
      :calculation => variables.cell_for(node, table, row) is not none
      :levels | :shorthand => true
    }

    if is_usable { none } else { some(Hole { line: row.line, name: node.label(), stray }) }
  })
}

// An outcome that no row has isn't needed.
fn given(design: Design) -> Node? {
  node = try design.expansion.response
  table = design.table
  if table.rows.any(row => table.has_values(row, node.sources())) { node } else { none }
}

fn form_of(node: Node) -> Form {
  if variables.is_field(node) {
    is_category = node.shape is :call(function, _) and function.makes_category()
    return if is_category { :levels } else { :bare_field }
  }

  calls.check_variable(node) catch _ { return :shorthand }
  :calculation
}

// The text that stands among the numbers of the outcome's fields, by the position of its row.
fn strays_in(node: Node, table: Sample) -> Map<Int, Text> {
  claim if node.shape is :name(field)
      and table.rows.any(row => has_written_number(table, row, field)) {
    every at, row in table.rows { result.has(at) or not has_word(table, row, field) }
  }

  var found = Map<Int, Text>()
  for field in node.sources() {
    for at, text in strays.all_in(table, field) { found[at] = text }
  }

  found
}
