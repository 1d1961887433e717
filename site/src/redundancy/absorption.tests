import big { Integer }
import random
import ./ranks { Expected, Panel, grouped, random_panel }
import ../numbers/ratio { Ratio }
import ./modular

// Each column is divided by its position plus one, so that there are fractions to clear.
fn found_in(panel: Panel) -> List<Expected> {
  rows = List.filled_by(panel.columns[0].size, row => List.filled_by(panel.columns.size, column => {
    Number.exact(Ratio(Integer.from_int(panel.columns[column][row]), Integer.from_int(column + 1)))
  }))

  made = find(rows, panel.columns.size, panel.groups)
  List.filled_by(panel.columns.size, column => if made.combinations.get(column) is some(found) {
    Expected.made(found.effects.map(own => own.effect), found.multiples.map(part => part.column))
  } else if made.too_few_rows.has(column) {
    Expected.too_few_rows
  } else {
    Expected.fine
  })
}

test "each column is made by just what a model that writes the groups out says" (seed: u32) {
  panel = random_panel(seed)
  expect found_in(panel) == panel.expected()
}

test "of two sets with as many groups, the one that was written first is named" {
  (halves, odds, quarters) =
    (grouped([0, 0, 1, 1, 1]), grouped([0, 1, 0, 1, 1]), grouped([0, 1, 2, 3, 3]))
  columns: List<List<Int>> = [[0, 1, 2, 3, 3], [5, 5, 5, 5, 5], [0, 0, 0, 0, 0]]
  expect found_in(Panel { columns, groups: [halves, quarters, odds] })
    == [:made([0, 2], []), :made([0], []), :made([], [])]
  expect found_in(Panel { columns, groups: [quarters, odds, halves] })
    == [:made([0], []), :made([1], []), :made([], [])]
}

test "a column that takes the last row is still redundant if it needs fewer of the fixed effects" {
  groups: List<Groups> = [grouped([0, 0, 1, 1]), grouped([0, 1, 0, 1])]
  expect found_in(Panel { columns: [[1, 2, 4, 9], [3, 5, 11, 21], [3, 1, 4, 1]], groups })
    == [:fine, :made([0], [0]), :too_few_rows]
}

test "a multiple of the screening's prime doesn't mislead the search" (seed: u32) {
  var panel = random_panel(seed)
  panel.columns[each(0..5)][0] += modular.largest_prime
  expect found_in(panel) == panel.expected()
}

// Small panels hardly ever have a pivot other than 1 or -1.
test "a sum of four tangled fixed effects is absorbed, unless one row is off" (seed: u32) {
  var rng = random.new(u64(seed))
  labels = List.filled_by(4, _ => List.filled_by(40, _ => rng.below(8)))
  groups = labels.map(own => grouped(own + [own[0]]))
  sum = List.filled_by(41, row => groups.sum(effect => effect.of_row[row].pow(2) + 1))
  found = found_in(Panel { columns: [sum, sum[..40] + [0]], groups })
  expect found == [:made([0, 1, 2, 3], []), :fine]
}
