// Sorts the sample's rows into a fixed effect's groups. No choice of the person's has a part in it.
import ./variables { Choice, Variable }
import ../formula/syntax { FixedEffect, Node }
import ../sample/sample { Sample }

pub data Grouping {
  label: Text,
  fields: List<Variable>,
  // Each group's value in each of the fields.
  groups: List<List<Text>>,
  // A position in `groups` for each sample row, which is none if a field is missing there.
  of_row: List<Int?>,
}

pub fn of(effect: FixedEffect, table: Sample) -> Grouping {
  claim result.is_read_from(effect, table)

  fields = effect.fields.map(
    field => variables.describe(Node { shape: :name(field), span: effect.span }, table, Choice {})
  )

  values = List.filled_by(table.rows.size, at => values_on(fields, at))
  groups = Set.of(values.filter_map(own => own))
  of_row = values.map(own => groups.position(try own))
  Grouping { label: effect.label(), fields, groups: groups.keys(), of_row }
}

// Two rows are in the same group just when they have the same value in each of the effect's fields.
pub spec fn Grouping.is_read_from(self, effect: FixedEffect, table: Sample) -> Bool {
  @fields.size == effect.fields.size
    and (every at, field in @fields {
      field.node.shape == :name(effect.fields[at]) and field.is_read_from(table)
    })
    and @groups.all_distinct(group => group)
    and @of_row.size == table.rows.size
    and every at, own in @of_row {
      if own is some(group) {
        0 <= group < @groups.size and are_values_on(@groups[group], @fields, at)
      } else {
        any field in @fields { field.cells.get(at) is some(none) }
      }
    }
}

spec fn are_values_on(values: [Text], fields: [Variable], row: Int) -> Bool {
  values.size == fields.size and every at, field in fields {
    field.cells.get(row) is some(some(cell)) and cell.text == values[at]
  }
}

fn values_on(fields: [Variable], row: Int) -> List<Text>? {
  claim if result is some(values) {
    are_values_on(values, fields, row)
  } else {
    any field in fields { field.cells.get(row) is some(none) }
  }

  var values = List<Text>()
  for field in fields { values.push((try field.cells[row]).text) }
  values
}

// A name such as "Austin", or "Austin, 3" for two fields.
pub fn Grouping.group_name(self, group: Int) -> Text { @groups[group].join(", ") }

pub fn Grouping.missing_on(self, row: Int) -> Text? {
  @fields.first_where(field => field.cells[row] is none)?.label
}

pub fn Grouping.lone_rows(self) -> Int {
  var sizes = List.filled(@groups.size, 0)
  for group in @of_row.filter_map(own => own) { sizes[group] += 1 }
  sizes.count(size => size == 1)
}
