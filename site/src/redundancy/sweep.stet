// Sweeps fixed effects out of a matrix of whole numbers, by elimination. A row is in only one group
// of each, so they're kept as sparse rows, and hundreds of groups cost little.
import big { Integer }
import ./combination { Combination, GroupValues, Groups, Multiple }
import ../numbers/ratio { divide_exactly }

// A group, by its fixed effect and its number there.
data Group { effect: Int, number: Int }

// A sum of multiples of rows. As in Bareiss's method, `divisor` is the pivot that last changed it.
data Row { groups: Map<Group, Integer>, columns: List<Integer>, divisor: Integer }

data Pivot { group: Group, row: Row }

pub type Sweep {
  // Sums of rows in which every group cancels. Columns combine here just as they do in the matrix
  // with the fixed effects' help. There's one for each row that the fixed effects don't use up.
  pub readonly rows: List<List<Integer>>,
  pivots: List<Pivot>,
  last_pivot: Integer,
  zeros: List<GroupValues>,
}

pub fn of(whole_rows: [List<Integer>], groups: [Groups], effects: [Int]) -> Sweep {
  one = Integer.from_int(1)
  var rows = List.filled_by(whole_rows.size, at => Row {
    groups: Map.of(effects, effect => (Group { effect, number: groups[effect].of_row[at] }, one)),
    columns: whole_rows[at],
    divisor: one,
  })

  var pivots = List<Pivot>(), last_pivot = one
  while sparsest(rows, groups) is some((group, at)) {
    row = rows.remove(at).brought_up_to(last_pivot)
    for edit other in rows {
      if other.groups.has(group) { other = other.without(group, row) }
    }

    last_pivot = row.groups[group]
    pivots.push(Pivot { group, row })
  }

  zeros = effects.map(effect => GroupValues {
    effect,
    values: List.filled(groups[effect].count, Integer.from_int(0)),
  })

  Sweep { rows: rows.map(row => row.columns), pivots, last_pivot, zeros }
}

// The group that's in the fewest rows, and the shortest of those, which keeps the rows sparse.
fn sparsest(rows: [Row], groups: [Groups]) -> (Group, Int)? {
  var counts = groups.map(effect => List.filled(effect.count, 0))
  for row in rows {
    for group, _ in row.groups { counts[group.effect][group.number] += 1 }
  }

  var best: (Group, Int)? = none
  var least = (Int.max_value(), 0)
  for at, row in rows {
    for group, _ in row.groups {
      cost = (counts[group.effect][group.number], row.groups.size)
      if cost < least { (best, least) = (some((group, at)), cost) }
    }
  }

  best
}

// Bareiss's method scales every row at every step. Here that's put off until the row is needed.
fn Row.brought_up_to(self, pivot: Integer) -> Row {
  if pivot == @divisor { return self }
  Row {
    groups: Map.of_pairs(
      @groups.map((group, value) => (group, divide_exactly(value.mul(pivot), @divisor)))
    ),
    columns: @columns.map(value => divide_exactly(value.mul(pivot), @divisor)),
    divisor: pivot,
  }
}

fn Row.without(self, group: Group, pivot_row: Row) -> Row {
  (own, pivot) = (@groups[group], pivot_row.groups[group])
  zero = Integer.from_int(0)
  var groups = Map<Group, Integer>()
  for other in Set.of(@groups.keys() + pivot_row.groups.keys()) {
    (a, b) = (@groups.get(other) else zero, pivot_row.groups.get(other) else zero)
    value = divide_exactly(a.mul(pivot).sub(own.mul(b)), @divisor)
    if not value.is_zero() { groups[other] = value }
  }

  columns = List.filled_by(
    @columns.size,
    at => divide_exactly(@columns[at].mul(pivot).sub(own.mul(pivot_row.columns[at])), @divisor),
  )
  Row { groups, columns, divisor: pivot }
}

// Takes a combination that holds on the swept rows, and adds the values of the groups that make it
// hold on the matrix. A group whose value is free gets 0.
pub fn Sweep.complete(self, partial: Combination, target: Int) -> Combination {
  // By Cramer's rule, multiplying through by the last pivot makes every value whole.
  var whole = Combination {
    multiples: partial.multiples.map(multiple => Multiple {
      ..multiple,
      times: multiple.times.mul(@last_pivot),
    }),
    divisor: partial.divisor.mul(@last_pivot),
  }

  var values = Map<Group, Integer>()
  for pivot in reverse @pivots {
    var rest = pivot.row.columns[target].mul(whole.divisor)
    for multiple in whole.multiples {
      rest = rest.sub(pivot.row.columns[multiple.column].mul(multiple.times))
    }

    for group, times in pivot.row.groups {
      if values.get(group) is some(value) { rest = rest.sub(value.mul(times)) }
    }

    values[pivot.group] = divide_exactly(rest, pivot.row.groups[pivot.group])
  }

  whole.effects = @zeros
  for edit effect in whole.effects {
    for group, value in values {
      if group.effect == effect.effect { effect.values[group.number] = value }
    }
  }

  whole
}
