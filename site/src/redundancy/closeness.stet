// Finds the columns that the earlier ones almost make, by Gram-Schmidt in floats. Statistics
// packages work in floats too, so these matter, but they're never called redundant.

// R's lm drops a column if less than this share of its length is its own.
const rounding_tolerance = 1e-7

// A column is also close if no more than this share of its spread is its own: an R² of 0.9999.
const spread_tolerance = 0.01

// `weights` has one for each earlier column.
pub data Approximation { weights: List<F64>, is_within_rounding: Bool }

pub fn Approximation.columns(self) -> List<Int> {
  List.filled_by(@weights.size, column => column).filter(column => @weights[column] != 0.0)
}

// A column with the directions of earlier columns taken out, and the weights on columns that make
// it.
data Remainder { values: List<F64>, weights: List<F64> }

// A column that's none is left out, as it's already known that earlier ones make it.
pub fn find(columns: [List<F64>?]) -> Map<Int, Approximation> {
  // Each column is scaled to at most 1, so that no square can overflow.
  scales = columns.map(column => largest(column else []))
  var found = Map<Int, Approximation>(), basis = List<Remainder>()
  for index, column in columns {
    values = (column else continue).map(value => value / scales[index])
    own = take_out(basis, values, index)
    is_within_rounding = length(own.values) <= rounding_tolerance * length(values)
    if is_within_rounding or length(own.values) <= spread_tolerance * spread(values) {
      found[index] = Approximation { weights: unscaled_weights(own, scales), is_within_rounding }
    }

    if not is_within_rounding { basis.push(own) }
  }

  found
}

fn take_out(basis: [Remainder], take values: List<F64>, index: Int) -> Remainder {
  var own = Remainder { values, weights: List.filled(index, 0.0) + [1.0] }
  for earlier in basis {
    share = dot(own.values, earlier.values) / dot(earlier.values, earlier.values)
    for at, value in earlier.values { own.values[at] -= share * value }
    for at, weight in earlier.weights { own.weights[at] -= share * weight }
  }

  own
}

// A weight that's smaller than what's left over only fits noise, so it becomes 0.
fn unscaled_weights(own: Remainder, scales: [F64]) -> List<F64> {
  index = own.weights.size - 1
  noise = max(2.0 * own.values.map(value => value.abs()).sum() / F64(own.values.size), 1e-10)
  List.filled_by(index, at => if own.weights[at].abs() <= noise {
    0.0
  } else {
    -own.weights[at] * scales[index] / scales[at]
  })
}

fn largest(values: [F64]) -> F64 {
  var most = 0.0
  for value in values { most = max(most, value.abs()) }
  if most == 0.0 { 1.0 } else { most }
}

fn dot(a: [F64], b: [F64]) -> F64 {
  var total = 0.0
  for at, value in a { total += value * b[at] }
  total
}

fn length(values: [F64]) -> F64 { dot(values, values).sqrt() }

fn spread(values: [F64]) -> F64 {
  mean = values.sum() / F64(values.size)
  length(values.map(value => value - mean))
}
