// Sweeps fixed effects out of a matrix, by elimination. A row is in only one group of each, so
// they're kept as sparse rows, and hundreds of groups cost little. The steps are worked out once,
// in whole numbers and from the groups alone, and are then taken on the columns modulo any prime.
import big { Integer }
import ./combination { GroupValues, Groups }
import ./modular
import ../numbers/ratio { divide_exactly }

// A group, by its fixed effect and its number there.
data Group { effect: Int, number: Int }

// What has become of the matrix's row `at`. As in Bareiss's method, its true values are these over
// `divisor`, which is the pivot that last changed it.
data Row { at: Int, groups: Map<Group, Integer>, divisor: Integer }

data Pivot { group: Group, row: Row }

// Takes top / bottom times row `source` from row `target`.
data Step { target: Int, source: Int, top: Integer, bottom: Integer }

pub type Sweep {
  // The rows that the fixed effects don't use up. Every group cancels there, so columns combine on
  // them just as they do in the matrix with the fixed effects' help.
  pub readonly spare_rows: List<Int>,
  steps: List<Step>,
  pivots: List<Pivot>,
  // Where each fixed effect's groups start and end, in a list of them all.
  spans: Map<Int, (Int, Int)>,
}

// A group's value is what the columns leave on `row`, times `scale`, less these multiples of other
// groups' values. Groups are known by their places in the list of them all.
data Equation { group: Int, row: Int, scale: Int, others: List<(Int, Int)> }

// A matrix modulo a prime, after the steps.
pub type Swept {
  pub readonly rows: List<List<Int>>,
  equations: List<Equation>,
  group_count: Int,
  prime: Int,
}

pub fn Sweep.new(height: Size, groups: [Groups], effects: [Int]) -> Sweep {
  one = Integer.from_int(1)
  var rows = List.filled_by(height, at => Row {
    at,
    groups: Map.of(effects, effect => (Group { effect, number: groups[effect].of_row[at] }, one)),
    divisor: one,
  })

  var steps = List<Step>(), pivots = List<Pivot>(), last_pivot = one
  while sparsest(rows, groups) is some((group, at)) {
    row = rows.remove(at).brought_up_to(last_pivot)
    last_pivot = row.groups[group]
    for edit other in rows {
      own = other.groups.get(group) else continue
      (top, bottom) = (own.mul(row.divisor), other.divisor.mul(last_pivot))
      steps.push(Step { target: other.at, source: row.at, top, bottom })
      other = other.without(group, row)
    }

    pivots.push(Pivot { group, row })
  }

  var spans = Map<Int, (Int, Int)>(), start = 0
  for effect in effects {
    spans[effect] = (start, start + groups[effect].count)
    start += groups[effect].count
  }

  Sweep { spare_rows: rows.map(row => row.at), steps, pivots, spans }
}

// The group that's in the fewest rows, and the shortest of those, which keeps the rows sparse.
fn sparsest(rows: [Row], groups: [Groups]) -> (Group, Int)? {
  var counts = groups.map(effect => List.filled(effect.count, 0))
  for row in rows {
    for group, _ in row.groups { counts[group.effect][group.number] += 1 }
  }

  var best: (Group, Int)? = none
  var least = (Int.max_value(), 0)
  for at, row in rows {
    for group, _ in row.groups {
      cost = (counts[group.effect][group.number], row.groups.size)
      if cost < least { (best, least) = (some((group, at)), cost) }
    }
  }

  best
}

// Bareiss's method scales every row at every step. Here that's put off until the row is needed.
fn Row.brought_up_to(self, pivot: Integer) -> Row {
  if pivot == @divisor { return self }
  Row {
    at: @at,
    groups: Map.of_pairs(
      @groups.map((group, value) => (group, divide_exactly(value.mul(pivot), @divisor)))
    ),
    divisor: pivot,
  }
}

fn Row.without(self, group: Group, pivot_row: Row) -> Row {
  (own, pivot) = (@groups[group], pivot_row.groups[group])
  zero = Integer.from_int(0)
  var groups = Map<Group, Integer>()
  for other in Set.of(@groups.keys() + pivot_row.groups.keys()) {
    (a, b) = (@groups.get(other) else zero, pivot_row.groups.get(other) else zero)
    value = divide_exactly(a.mul(pivot).sub(own.mul(b)), @divisor)
    if not value.is_zero() { groups[other] = value }
  }

  Row { at: @at, groups, divisor: pivot }
}

// This is none if the prime divides a pivot.
pub fn Sweep.apply(self, take rows: List<List<Int>>, prime: Int) -> Swept? {
  for step in @steps {
    times = try modular.quotient(step.top, step.bottom, prime)
    source = replace(edit rows[step.source], [])
    modular.subtract(edit rows[step.target], times, source, prime)
    rows[step.source] = source
  }

  var equations = List<Equation>()
  for pivot in reverse @pivots {
    inverse = try modular.inverse(modular.of_integer(pivot.row.groups[pivot.group], prime), prime)
    equations.push(Equation {
      group: @place_of(pivot.group),
      row: pivot.row.at,
      scale: modular.of_integer(pivot.row.divisor, prime) * inverse % prime,
      others: pivot.row.groups
        .filter((group, _) => group != pivot.group)
        .map(
          (group, times) => (@place_of(group), modular.of_integer(times, prime) * inverse % prime)
        ),
    })
  }

  Swept { rows, equations, group_count: @spans.values().last()?.1 else 0, prime }
}

fn Sweep.place_of(self, group: Group) -> Int { @spans[group.effect].0 + group.number }

// Takes weights that make the target on the spare rows, and gives the values of all the groups that
// make it on the others too. A group whose value is free gets 0.
pub fn Swept.group_values(self, weights: [Int], target: Int) -> List<Int> {
  taken = List.filled_by(weights.size, column => column).filter(column => weights[column] != 0)
  var values = List.filled(@group_count, 0)
  for equation in @equations {
    row = @rows[equation.row]
    var value = row[target]
    for column in taken { value = (value - weights[column] * row[column]) % @prime }
    value = value * equation.scale % @prime
    for (group, times) in equation.others { value = (value - times * values[group]) % @prime }
    values[equation.group] = value.floor_mod(@prime)
  }

  values
}

// Divides a list of all the groups' values among the fixed effects.
pub fn Sweep.by_effect(self, values: [Integer]) -> List<GroupValues> {
  @spans.map((effect, span) => GroupValues { effect, values: values[span.0..span.1].list() })
}
