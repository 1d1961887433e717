// Finds the columns that fixed effects make, alone or with earlier columns.
import ./combination { Groups, reproduces }
import ./search { Made }
import ../numbers/number { Number }

// Every set of the fixed effects, from none to all. Those with the fewest groups in all come first,
// and on a tie, the one that was written first.
pub fn sets_by_preference(groups: [Groups]) -> List<List<Int>> {
  var sets: List<List<Int>> = [[]]
  for effect in 0..groups.size { sets += sets.map(set => set + [effect]) }
  sets.sorted_by(set => (set.sum(effect => groups[effect].count), set))
}

pub fn find(rows: [List<Number>], width: Size, groups: [Groups]) -> Made {
  claim every column, found in result.combinations { reproduces(found, column, rows, groups) }

  columns = List.filled_by(width, column => column)

  // The columns that aren't made are independent even beside all the fixed effects. So a column has
  // the same weights on them with whichever set makes it.
  all = List.filled_by(groups.size, effect => effect)
  var made = search.find(rows, columns, groups, all)
  var open = Set.of(columns.filter(column => made.has(column)))
  for effects in sets_by_preference(groups) {
    if open.is_empty() or effects == all { break }
    needed = columns.filter(column => open.has(column) or may_use(made, open, column))
    with_fewer = search.find(rows, needed, groups, effects, unusable: open)
    for column in open.keys().filter(column => with_fewer.has(column)) {
      open.swap_remove(column)
      if with_fewer.combinations.get(column) is some(found) {
        made.too_few_rows.swap_remove(column)
        made.combinations[column] = found
      }
    }
  }

  made
}

// The weights of a column with too few rows aren't known, so it may use any that isn't made.
fn may_use(made: Made, users: Set<Int>, column: Int) -> Bool {
  not made.has(column) and users.keys().any(user => {
    found = made.combinations.get(user) else return column < user
    found.multiples.any(multiple => multiple.column == column)
  })
}
