import ../model/helpers { design_of, formula_from }

fn pinned_in(design: Design, column: Int) -> List<Text> {
  :comparison(found) = of(design, column) else panic("not a comparison")
  found.pinned.map(variable => design.variables[variable].label)
}

test "a variable is pinned only where it interacts" {
  model = design_of("trips ~ price * city + hour")
  expect List.filled_by(7, column => pinned_in(model, column).join(" "))
    == ["price city hour", "city", "price", "price", "", "", ""]
}

test "the intercept doesn't mention a baseline that it doesn't depend on" {
  model = design_of("city:hour + city:service", city: each("Austin", "Boston", "Chicago"))
  expect pinned_in(model, 0) == ["hour", "service"]
}

test "a variable isn't said to move while its own square or log is held fixed" {
  curve = design_of("price + I(price^2)")
  expect of(curve, 1) == :slope_at_zero(0) and of(curve, 2) == :curvature(0)
  expect of(design_of("I(price - 9) + I((price - 9)^2)"), 2) == :curvature(0)
  expect of(design_of("I(price - 9) + I(price - 9^2)"), 2) == :linked(1, 0)
  expect of(design_of("price * city + I(price^2)"), 1) == :linked(0, 2)
  expect of(design_of("price + log(price)"), 2) == :linked(1, 0)
}

test "a column for every cell, beside an intercept, has no reading of its own" {
  model = design_of("city:service")
  expect of(model, 0) == :overlapping(1) and of(model, 3) == :overlapping(0)
}

// A point has a value for each variable: a number's amount, or a category's level.
fn value_at(column: Column, point: [Int]) -> Int {
  var product = 1
  for part in column.parts {
    own = point[part.variable]
    product *= if part.level() is some(level) {
      if level == own { 1 } else { 0 }
    } else {
      own
    }
  }

  product
}

// Carries the moves out, and gives what they do to one column.
fn difference(design: Design, column: Column, moves: [Part], point: [Int]) -> Int {
  move = moves.first() else return value_at(column, point)
  var from = point.list(), to = point.list()
  if move.level() is some(level) {
    from[move.variable] = design.category(move.variable).baseline
    to[move.variable] = level
  } else {
    to[move.variable] += 1
  }

  difference(design, column, moves[1..], to) - difference(design, column, moves[1..], from)
}

// Whatever the comparison leaves free is set away from 0 and from the baseline.
fn starting_point(design: Design, comparison: Comparison) -> List<Int> {
  var point = List.filled_by(design.variables.size, variable => {
    offset = if comparison.pinned.has(variable) { 0 } else { 1 }
    kind = design.variables[variable].category else return offset * (variable + 2)
    (kind.baseline + offset) % kind.levels.size
  })

  for part in comparison.segment { point[part.variable] = part.level() else panic("no level") }
  point
}

test "carrying out a comparison gives its coefficient and no other" (bits: u16, is_solo: Bool) {
  service = if is_solo { "Solo" } else { "Pool" }
  model = design_of(formula_from(bits), city: each("Austin", "Chicago"), service: service)
  for position in 0..model.columns.size {
    :comparison(found) = of(model, position) else continue
    point = starting_point(model, found)
    weights = model.columns.map(column => difference(model, column, found.moves, point))
    expect weights == List.filled_by(weights.size, index => if index == position { 1 } else { 0 })
  }
}

test "a comparison pins nothing that it could leave free" (bits: u16) {
  model = design_of(formula_from(bits), city: each("Austin", "Chicago"))
  for position in 0..model.columns.size {
    :comparison(found) = of(model, position) else continue
    for freed in found.pinned {
      looser = Comparison { ..found, pinned: found.pinned.filter(variable => variable != freed) }
      point = starting_point(model, looser)
      expect model.columns.count(column => difference(model, column, found.moves, point) != 0) > 1
    }
  }
}

test "the usual formulas give every coefficient a comparison" {
  model =
    design_of(each("price * city * service * hour", "0 + city * price", "city / service / price"))
  for position in 0..model.columns.size { expect of(model, position) is :comparison(_) }
}
