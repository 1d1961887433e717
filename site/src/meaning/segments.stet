// Once every category is given a level, the model is an ordinary equation in its numbers.
import ../model/design { Design }
import ../model/layout { Part }

pub const max_segments = 60

// A level for each category, and the equation that's left. The page calls this a group, but the
// code keeps that word for a fixed effect's.
pub data Segment { levels: List<Part>, summands: List<Summand> }

// The sum of some columns' coefficients, times some variables.
pub data Summand { columns: List<Int>, variables: List<Int> }

// Gives the first `max_segments` segments, and whether there are more.
pub fn list(design: Design) -> (List<Segment>, Bool) {
  var picks: List<List<Part>> = [[]], has_more = false
  for variable in design.used_variables() {
    kind = design.variables[variable].category else continue
    picks = picks.flat_map(
      levels => List.filled_by(
        kind.levels.size,
        level => levels + [Part { variable, role: :within(level) }],
      )
    )

    if picks.size > max_segments { has_more = true }
    picks.truncate(max_segments)
  }

  (picks.map(levels => Segment { levels, summands: equation_for(design, levels) }), has_more)
}

fn equation_for(design: Design, levels: [Part]) -> List<Summand> {
  var by_variables = Map<List<Int>, List<Int>>()
  for position, column in design.columns {
    is_switched_on = levels.all(pick => {
      part = column.part_for(pick.variable) else return true
      part.level() == pick.level()
    })

    if not is_switched_on { continue }
    variables = column.parts.filter(part => part.role == :amount).map(part => part.variable)
    by_variables.get_or_insert(variables, []).push(position)
  }

  by_variables
    .map((variables, columns) => Summand { columns, variables })
    .sorted_by(summand => summand.variables.size)
}
