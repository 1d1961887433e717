// Works out which comparison of predictions each coefficient is equal to.
import ../model/design { Design }
import ../model/layout { Column, Part }

pub type Reading =
  | comparison(Comparison)
  // The two halves of price + I(price^2). Each holds the variable that's squared.
  | slope_at_zero(variable: Int)
  | curvature(variable: Int)
  // The variable can't change by itself, since another is worked out from the same data.
  | linked(variable: Int, other: Int)
  // No comparison was found that leaves out this other column's coefficient.
  | overlapping(column: Int)
  // It would be a starting point, but the fixed effects have taken those over.
  | overlapping_effects

// Fix `segment`, `pinned` and `held`, and take the difference that each move makes to the
// prediction, one inside another. What's left is the coefficient.
pub data Comparison {
  // A number rises by one, or a category goes from its baseline to the level. Numbers come first.
  moves: List<Part>,
  // Categories that are at one level throughout.
  segment: List<Part>,
  // Numbers that have to be 0, and categories that have to be at their baseline.
  pinned: List<Int>,
  // Variables that may have any value, so long as it doesn't change.
  held: List<Int>,
}

pub fn of(design: Design, position: Int) -> Reading {
  column = design.columns[position]
  moves = column.parts.filter(part => part.role == :amount)
    + column.parts.filter(part => part.role is :compared(_))

  if moves.is_empty() and design.expansion.has_effects() { return :overlapping_effects }
  for move in moves {
    if linked_to(design, move.variable).first() is some(other) {
      return as_parabola(design, move.variable, other) else :linked(move.variable, other)
    }
  }

  var needs = List<List<Int>>()
  for index, other in design.columns {
    if index == position or not is_caught_up_in(column, other) { continue }
    switches = ways_to_zero(design, column, other)
    if switches.is_empty() { return :overlapping(index) }
    needs.push(switches)
  }

  pinned = enough_pins(design, needs)
  :comparison(Comparison {
    moves,
    segment: column.parts.filter(part => part.role is :within(_)),
    held: design.used_variables()
      .filter(variable => column.part_for(variable) is none and not pinned.has(variable)),
    pinned,
  })
}

// Whether the moves that `column` stands for would pick up `other`'s coefficient too. A column for
// the baseline would be picked up as well, but it always has a twin at `column`'s own level, and
// whatever makes the twin zero does the same to it.
fn is_caught_up_in(column: Column, other: Column) -> Bool {
  column.parts.all(part => {
    counterpart = other.part_for(part.variable) else return part.role is :within(_)
    counterpart.level() == part.level()
  })
}

// The variables outside `column` that would each make `other` zero if they were pinned.
fn ways_to_zero(design: Design, column: Column, other: Column) -> List<Int> {
  extra = other.parts.filter(part => column.part_for(part.variable) is none)
  extra
    .filter(part => part.role == :amount or part.level() != design.category(part.variable).baseline)
    .map(part => part.variable)
}

// Picks a variable from each of `needs`, and none that could be done without. Where there's a
// choice, a number is kept before a category, and an earlier variable before a later one.
fn enough_pins(design: Design, needs: [List<Int>]) -> List<Int> {
  var pinned = Set.of(needs.flat_map(switches => switches))
  by_preference =
    pinned.keys().sorted_by(variable => (design.variables[variable].category is not none, variable))
  for variable in reverse by_preference {
    is_spare = needs.all(switches => switches.any(other => other != variable and pinned.has(other)))
    if is_spare { _ = pinned.swap_remove(variable) }
  }

  pinned.keys().sorted()
}

// The model's other variables that share a field of the sample with this one.
pub fn linked_to(design: Design, variable: Int) -> List<Int> {
  sources = design.variables[variable].node.sources()
  design.used_variables().filter(
    other => other != variable
      and design.variables[other].node.sources().any(field => sources.has(field))
  )
}

// This is none unless one variable is the other's square, and nothing else involves either.
fn as_parabola(design: Design, variable: Int, other: Int) -> Reading? {
  stands_apart = [variable, other].all(
    member => design.variables[member].category is none
      and linked_to(design, member).size == 1
      and design.terms().all(term => term.variables.size == 1 or not term.variables.has(member))
  )

  if not stands_apart { return none }
  if is_square_of(design, other, variable) { return Reading.slope_at_zero(variable) }
  if is_square_of(design, variable, other) { Reading.curvature(other) } else { none }
}

pub fn is_square_of(design: Design, square: Int, root: Int) -> Bool {
  base = design.variables[root].subject()
  label = design.variables[square].subject().label()
  label == "({base.label()})^2"
    or (base.shape is :name(_) | :call(_, _) and label == "{base.label()}^2")
}
