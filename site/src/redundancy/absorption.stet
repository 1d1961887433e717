// Finds the columns that fixed effects make, alone or with earlier columns.
import big { Integer }
import ./combination { Combination, Groups, Multiple, reproduces }
import ./search { Made }
import ./sweep
import ../numbers/number { Number }
import ../numbers/ratio { Ratio, divide_exactly, gcd }

// A column that has been multiplied by `scale`, to clear its fractions.
data WholeColumn { values: List<Integer>, scale: Integer }

// Every set of the fixed effects, from none to all. Those with the fewest groups in all come first,
// and on a tie, the one that was written first.
pub fn sets_by_preference(groups: [Groups]) -> List<List<Int>> {
  var sets: List<List<Int>> = [[]]
  for effect in 0..groups.size { sets += sets.map(set => set + [effect]) }
  sets.sorted_by(set => (set.sum(effect => groups[effect].count), set))
}

pub fn find(rows: [List<Number>], width: Size, groups: [Groups]) -> Made {
  claim every column, found in result.combinations { reproduces(found, column, rows, groups) }

  if groups.is_empty() { return search.find(rows, width) }
  var columns = Map<Int, WholeColumn>()
  for column in 0..width {
    if without_fractions(rows.map(row => row[column])) is some(whole) { columns[column] = whole }
  }

  // The columns that aren't made are independent even beside all the fixed effects. So a column has
  // the same weights on them with whichever set makes it.
  all = List.filled_by(groups.size, effect => effect)
  var made = made_with(all, groups, columns, Set())
  var open = Set.of(columns.keys().filter(column => made.has(column)))
  for effects in sets_by_preference(groups) {
    if open.is_empty() or effects == all { break }
    needed = columns.filter((column, _) => open.has(column) or may_use(made, open, column))
    with_fewer = made_with(effects, groups, needed, open)
    for column in open.keys().filter(column => with_fewer.has(column)) {
      open.swap_remove(column)
      if with_fewer.combinations.get(column) is some(found) {
        made.too_few_rows.swap_remove(column)
        made.combinations[column] = found
      }
    }
  }

  Made { ..made, combinations: search.checked(made.combinations, rows, groups) }
}

// The weights of a column with too few rows aren't known, so it may use any that isn't made.
fn may_use(made: Made, users: Set<Int>, column: Int) -> Bool {
  not made.has(column) and users.keys().any(user => {
    found = made.combinations.get(user) else return column < user
    found.multiples.any(multiple => multiple.column == column)
  })
}

// Searches with just these fixed effects. No combination uses any of `unusable`.
fn made_with(
  effects: [Int],
  groups: [Groups],
  columns: Map<Int, WholeColumn>,
  unusable: Set<Int>,
) -> Made {
  whole_rows =
    List.filled_by(groups[0].of_row.size, row => columns.map((_, column) => column.values[row]))
  swept = sweep.of(whole_rows, groups, effects)
  found = search.find(
    swept.rows.map(row => row.map(value => Number.exact(Ratio.of_integer(value)))),
    columns.size,
    unusable: Set.of(unusable.keys().filter_map(column => columns.position(column))),
  )

  var made = Made { combinations: Map() }
  for at in found.too_few_rows { made.too_few_rows.add(columns.key_at(at)) }
  for at, partial in found.combinations {
    if partial.multiples.size == swept.rows.size {
      made.too_few_rows.add(columns.key_at(at))
    } else {
      made.combinations[columns.key_at(at)] = unscaled(swept.complete(partial, at), at, columns)
    }
  }

  made
}

// Goes from positions in `columns` back to the matrix's own columns.
fn unscaled(found: Combination, target: Int, columns: Map<Int, WholeColumn>) -> Combination {
  Combination {
    multiples: found.multiples.map(multiple => Multiple {
      column: columns.key_at(multiple.column),
      times: multiple.times.mul(columns.value_at(multiple.column).scale),
    }),
    divisor: found.divisor.mul(columns.value_at(target).scale),
    effects: found.effects,
  }
}

// This is none if a value is rounded. Scaling rows instead would make every group's 1 a long
// number.
fn without_fractions(column: [Number]) -> WholeColumn? {
  var scale = Integer.from_int(1), values = List<Ratio>()
  for cell in column {
    :exact(value) = cell else return none
    values.push(value)
    if value.denominator.to_int() == 1 { continue }
    scale = scale.mul(divide_exactly(value.denominator, gcd(scale, value.denominator)))
  }

  WholeColumn {
    values: values.map(value => value.numerator.mul(divide_exactly(scale, value.denominator))),
    scale,
  }
}
