import big { Integer }
import ./determinants { are_independent }
import ../numbers/ratio { Ratio }

fn matrix(lines: [Str]) -> List<List<Number>> {
  lines.map(line => line.words().list().map(word => number.read(word) else panic("not a number")))
}

// Searches every column, with no fixed effects.
fn made_in(rows: [List<Number>], width: Size) -> Made {
  find(rows, List.filled_by(width, column => column), [], [])
}

// Each redundant column, as in "c2 = 1 c0 + -1/3 c1".
fn equations(rows: [List<Number>]) -> List<Text> {
  made_in(rows, rows[0].size).combinations.map((column, found) => {
    parts =
      found.multiples.map(part => "{Ratio(part.times, found.divisor).exact_text()} c{part.column}")
    "c{column} = {parts.join(" + ")}"
  })
}

test "decimals that floats would miss are an exact sum" {
  expect equations(matrix(["0.1 0.2 0.3", "0.7 0.1 0.8", "1.1 2.2 3.3"])) == ["c2 = 1 c0 + 1 c1"]
}

test "the smallest difference, on any one row, is enough to keep a column" {
  var lines: List<Str> = ["1 2", "1 2", "1 2"]
  lines[each(0..3)] = "1 2.00000000000000000000001"
  expect equations(matrix(lines)).is_empty()
}

test "a weight may be a fraction, and a column of zeros needs none" {
  expect equations(matrix(["0 3 -1", "0 6 -2"])) == ["c0 = ", "c2 = -1/3 c1"]
}

test "a rounded column is never redundant, and never used" {
  rows = [1, 2].map(n => [Number.rounded(F64(n)), number.whole(n), Number.rounded(F64(n))].list())
  expect equations(rows).is_empty()
}

test "a multiple of the screening's prime doesn't mislead the search" {
  rows = [[1, 1, 2], [1, 1 + modular.largest_prime, 3], [1, 1, 2]].map(row => row.map(number.whole))
  expect equations(rows) == ["c2 = 134217717/67108859 c0 + 1/67108859 c1"]
}

test "a wrong proposal is thrown out" {
  one = Integer.from_int(1)
  var proposals = Map<Int, Combination>()
  proposals[1] = Combination {
    multiples: [combination.Multiple { column: 0, times: one }],
    divisor: one,
  }

  expect checked(proposals, matrix(["1 1", "2 2"]), []).size == 1
  expect checked(proposals, matrix(["1 1", "2 3"]), []).size == 0
}

type Small = Int where -2 <= it <= 2

test "every redundant column is found" (
  cells: List<(Small, Small, Small, Small)>,
  a: Small,
  b: Small,
) {
  rows: List<List<Int>> =
    cells.first_items(7).map(((w, x, y, z)) => [w, x, a * w + b * x, y, z].list())
  found = made_in(rows.map(row => row.map(number.whole)), 5)
  var kept = List<Int>()
  for column in 0..5 {
    expect found.has(column) == not are_independent(rows, kept + [column])
    if not found.has(column) { kept.push(column) }
  }
}

test "a prime that divides a denominator, a pivot or a weight is passed over, whichever it is" {
  var primes = Primes()
  prime = List.filled_by(4, _ => primes.next())[each(0..4)]
  long = "123456789012345678901234567890"
  rows = matrix(["1 0 0", "0 {prime} {long}", "0 0 0"])
  expect equations(rows) == ["c2 = {long}/{prime} c1"]
  expect equations(matrix(["1 0 {prime}", "0 1 {long}", "0 0 0"]))
    == ["c2 = {prime} c0 + {long} c1"]
  expect equations(rows.map(row => row.map(cell => cell.inverse() else cell)))
    == ["c2 = {prime}/{long} c1"]
}
