// Finds the columns that fixed effects and earlier columns almost make, by Gram-Schmidt in floats.
// Statistics packages work in floats too, so these matter, but they're never called redundant.
import ./absorption { sets_by_preference }
import ./combination { Groups }

// R's lm drops a column if less than this share of its length is its own.
const rounding_tolerance = 1e-7

// A column is also close if no more than this share of its spread is its own: an R² of 0.9999.
const spread_tolerance = 0.01

// `weights` has one for each earlier column, and `effects` are the fixed effects that it takes too.
pub data Approximation {
  weights: List<F64>,
  is_within_rounding: Bool,
  effects: List<Int>,
  rows_used_by_effects: Int,
}

pub fn Approximation.columns(self) -> List<Int> {
  List.filled_by(@weights.size, column => column).filter(column => @weights[column] != 0.0)
}

// A column with the directions of earlier columns taken out, and the weights on columns that make
// it.
data Remainder { values: List<F64>, weights: List<F64> }

// Some fixed effects, ready to be taken out of a column. The one with the most groups goes by
// taking each group's mean away. The others' groups add the `directions`, which are at right
// angles.
data Span { largest: Groups?, directions: List<List<F64>> = [] }

// A column that's none is left out, as it's already known that earlier ones make it.
pub fn find(columns: [List<F64>?], groups: [Groups]) -> Map<Int, Approximation> {
  // Each column is scaled to at most 1, so that no square can overflow.
  scales = columns.map(column => largest(column else []))
  scaled =
    List.filled_by(columns.size, at => (columns[at] else []).map(value => value / scales[at]))
  sets = sets_by_preference(groups)
  all = sets[sets.size - 1]
  var spans = Map<List<Int>, Span>()
  var found = Map<Int, Approximation>(), basis = List<Remainder>()
  for index, values in scaled {
    if columns[index] is none { continue }
    net = spans.get_or_insert_by(all, () => span_of(groups, all)).taken_out_of(values)
    own = take_out(basis, net, index)
    is_within_rounding = length(own.values) <= rounding_tolerance * length(values)
    tolerance = if is_within_rounding {
      rounding_tolerance * length(values)
    } else {
      spread_tolerance * spread(values)
    }

    if length(own.values) <= tolerance {
      // Where the fixed effects come as close by themselves, a weight would only fit noise.
      fit = if not all.is_empty() and length(net) <= tolerance {
        take_out([], net, index)
      } else {
        own
      }

      rest = weighted_sum(scaled, fit.weights)
      effects = sets.first_where(set => {
        span = spans.get_or_insert_by(set, () => span_of(groups, set))
        set == all or length(span.taken_out_of(rest)) <= tolerance
      }) else panic("all of the fixed effects are enough")

      found[index] = Approximation {
        weights: unscaled_weights(fit, scales),
        is_within_rounding,
        effects,
        rows_used_by_effects: spans[effects].rank(),
      }
    }

    if not is_within_rounding { basis.push(own) }
  }

  found
}

fn span_of(groups: [Groups], effects: [Int]) -> Span {
  most = effects.max_by(effect => groups[effect].count) else return Span { largest: none }
  var span = Span { largest: groups[most] }
  for effect in effects.filter(effect => effect != most) {
    for group in 0..groups[effect].count {
      members = groups[effect].of_row.map(own => if own == group { 1.0 } else { 0.0 })
      rest = span.taken_out_of(members)
      size = length(rest)
      if size > rounding_tolerance * length(members) {
        span.directions.push(rest.map(value => value / size))
      }
    }
  }

  span
}

fn Span.rank(self) -> Int { (@largest?.count else 0) + @directions.size }

fn Span.taken_out_of(self, values: [F64]) -> List<F64> {
  groups = @largest else return values.list()
  var sums = List.filled(groups.count, 0.0), sizes = List.filled(groups.count, 0.0)
  for at, group in groups.of_row {
    sums[group] += values[at]
    sizes[group] += 1.0
  }

  var rest = values.list()
  for at, group in groups.of_row { rest[at] -= sums[group] / sizes[group] }
  for direction in @directions {
    share = dot(rest, direction)
    for at, value in direction { rest[at] -= share * value }
  }

  rest
}

// The last weight is for the column itself, so this is what the other columns leave of it.
fn weighted_sum(columns: [List<F64>], weights: [F64]) -> List<F64> {
  var sum = List.filled(columns[weights.size - 1].size, 0.0)
  for column, weight in weights {
    for at, value in columns[column] { sum[at] += weight * value }
  }

  sum
}

fn take_out(basis: [Remainder], take values: List<F64>, index: Int) -> Remainder {
  var own = Remainder { values, weights: List.filled(index, 0.0) + [1.0] }
  for earlier in basis {
    share = dot(own.values, earlier.values) / dot(earlier.values, earlier.values)
    for at, value in earlier.values { own.values[at] -= share * value }
    for at, weight in earlier.weights { own.weights[at] -= share * weight }
  }

  own
}

// A weight that's smaller than what's left over only fits noise, so it becomes 0.
fn unscaled_weights(own: Remainder, scales: [F64]) -> List<F64> {
  index = own.weights.size - 1
  noise = max(2.0 * own.values.map(value => value.abs()).sum() / F64(own.values.size), 1e-10)
  List.filled_by(index, at => if own.weights[at].abs() <= noise {
    0.0
  } else {
    -own.weights[at] * scales[index] / scales[at]
  })
}

fn largest(values: [F64]) -> F64 {
  var most = 0.0
  for value in values { most = max(most, value.abs()) }
  if most == 0.0 { 1.0 } else { most }
}

fn dot(a: [F64], b: [F64]) -> F64 {
  var total = 0.0
  for at, value in a { total += value * b[at] }
  total
}

fn length(values: [F64]) -> F64 { dot(values, values).sqrt() }

fn spread(values: [F64]) -> F64 {
  mean = values.sum() / F64(values.size)
  length(values.map(value => value - mean))
}
