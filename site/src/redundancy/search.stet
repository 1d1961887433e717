// Finds the redundant columns of a matrix. Exact elimination would build numbers as long as the whole
// matrix's determinant, so it's done modulo primes, and only as many as the weights themselves need.
import ./combination { Combination, Groups, Multiple, reproduces }
import ./modular { Primes }
import ./recovery { Fractions, Recovery }
import ./screening { Leads }
import ../numbers/number { Number }

// Each column that the earlier ones can make is in one of these. A combination that takes a column
// for each row is slow to work out and shows nothing, so it's skipped wherever that can be
// foreseen.
pub data Made { combinations: Map<Int, Combination>, too_few_rows: Set<Int> = Set() }

pub fn Made.has(self, column: Int) -> Bool {
  @combinations.has(column) or @too_few_rows.has(column)
}

// A column in `unusable` may be made, but is never used to make another.
pub fn find(rows: [List<Number>], width: Size, unusable: Set<Int> = Set()) -> Made {
  claim every column, found in result.combinations { reproduces(found, column, rows, []) }

  exact = List
    .filled_by(width, column => column)
    .filter(column => rows.all(row => row[column] is :exact(_)))

  // Few primes can mislead, so this hardly ever goes around again.
  var primes = Primes()
  loop {
    if attempt(rows, exact, unusable, edit primes) is some(made) { return made }
  }
}

// This is none if a prime was misleading. A false lead may have hidden a true one, so nothing is
// kept then.
fn attempt(rows: [List<Number>], columns: [Int], unusable: Set<Int>, edit primes: Primes) -> Made? {
  claim if result is some(made) {
    every column, found in made.combinations { reproduces(found, column, rows, []) }
  }

  var used: List<Int> = [primes.next()]
  leads = try screened(rows, columns, unusable, used[0])

  // A suspect's weights modulo each of the primes, until they've been recovered.
  var open = Map<Int, List<List<Int>>>(), made = Made { combinations: Map() }
  for column, weights in leads.suspects {
    // What isn't 0 here isn't 0 at all.
    if weights.count(weight => weight != 0) == rows.size {
      made.too_few_rows.add(column)
    } else {
      open[column] = [weights]
    }
  }

  few_rows = leads.telling_rows.map(row => rows[row])
  loop {
    recovery = Recovery(used)
    for column in open.keys() {
      found = combination_of(recovery.fractions(open[column]) else continue)
      if not found.check(column, rows, []) { return none }
      made.combinations[column] = found
      _ = open.swap_remove(column)
    }

    if open.is_empty() { return made }
    involved = columns.filter(
      column => open.has(column) or open.any((_, known) => known[0].get(column) is some(weight) and weight != 0)
    )
    for _ in 0..used.size.ceil_div(2) {
      prime = primes.next()
      used.push(prime)
      more = try screened(few_rows, involved, unusable, prime)
      if more.suspects.size != open.size { return none }
      for column, weights in more.suspects { (try open.get(column)).push(weights) }
    }
  }
}

fn screened(rows: [List<Number>], columns: [Int], unusable: Set<Int>, prime: Int) -> Leads? {
  var residues = List<List<Int>>()
  for row in rows {
    var own = List.filled(row.size, 0)
    for column in columns {
      :exact(value) = row[column] else panic("a rounded column isn't searched")
      own[column] = try modular.of_ratio(value, prime)
    }

    residues.push(own)
  }

  screening.screen(residues, columns, unusable, prime)
}

fn combination_of(weights: Fractions) -> Combination {
  multiples =
    List.filled_by(weights.numerators.size, column => Multiple { column, times: weights.numerators[column] })
  Combination {
    multiples: multiples.filter(multiple => not multiple.times.is_zero()),
    divisor: weights.divisor,
  }
}

pub fn checked(
  proposals: Map<Int, Combination>,
  rows: [List<Number>],
  groups: [Groups] = [],
) -> Map<Int, Combination> {
  claim every column, found in result { reproduces(found, column, rows, groups) }

  var accepted = Map<Int, Combination>()
  for column, proposal in proposals {
    if proposal.check(column, rows, groups) { accepted[column] = proposal }
  }

  accepted
}
