// Finds the redundant columns of a matrix. Exact elimination would build numbers as long as the
// whole matrix's determinant, so it's done modulo primes, and only as many as the weights
// themselves need.
import ./combination { Combination, Groups, Multiple, reproduces }
import ./modular { Primes }
import ./recovery { Denominator, Recovery, Residues }
import ./screening { Leads }
import ./sweep { Sweep, Swept }
import ../numbers/number { Number }

// Each column that the earlier ones can make is in one of these. A combination that takes a column
// for each row is slow to work out and shows nothing, so it's skipped wherever that can be
// foreseen.
pub data Made { combinations: Map<Int, Combination>, too_few_rows: Set<Int> = Set() }

pub fn Made.has(self, column: Int) -> Bool {
  @combinations.has(column) or @too_few_rows.has(column)
}

// What stays the same from one prime to the next.
data Search { rows: [List<Number>], columns: List<Int>, sweep: Sweep, unusable: Set<Int> }

// A column that seems to be made, with its combination modulo each of the primes so far.
data Suspect { weights: Residues = [], group_values: Residues = [] }

// What the first prime shows. The later ones only have to look at the suspects and their makers, on
// the telling rows.
data Shortlist {
  suspects: Map<Int, Suspect> = Map(),
  makers: Set<Int> = Set(),
  telling_rows: List<Int>,
  too_few_rows: Set<Int> = Set(),
}

// A prime divides a number that matters, so it took that for 0.
type UnluckyPrime {}

// Looks only at `columns`, and takes the help of just `effects`. A column in `unusable` may be
// made, but is never used to make another.
pub fn find(
  rows: [List<Number>],
  columns: [Int],
  groups: [Groups],
  effects: [Int],
  unusable: Set<Int> = Set(),
) -> Made {
  claim every column, found in result.combinations { reproduces(found, column, rows, groups) }

  exact = columns.filter(column => rows.all(row => row[column] is :exact(_)))
  search = Search { rows, columns: exact, sweep: Sweep(rows.size, groups, effects), unusable }

  // Few primes are unlucky, so this hardly ever goes around again. When it does, nothing is kept,
  // since a false lead may have hidden a true one.
  var primes = Primes()
  loop {
    proposed = search.attempt(edit primes) catch _ { continue }
    confirmed = checked(proposed.combinations, rows, groups)
    if confirmed.size == proposed.combinations.size {
      return Made { ..proposed, combinations: confirmed }
    }
  }
}

fn Search.attempt(self, edit primes: Primes) -> Made fails UnluckyPrime {
  var used: List<Int> = [primes.next()], combinations = Map<Int, Combination>()
  var shortlist = @shortlist(used[0])
  loop {
    @recover(edit shortlist.suspects, Recovery(used), edit combinations)
    if shortlist.suspects.is_empty() {
      return Made { combinations, too_few_rows: shortlist.too_few_rows }
    }

    // Nothing shows how many primes the weights need, and a try with too few is slow. Adding half
    // as many again keeps the tries few, and never screens much more than was needed.
    for _ in 0..used.size.ceil_div(2) {
      prime = primes.next()
      used.push(prime)
      @add_prime(edit shortlist, prime)
    }
  }
}

// Screens all the columns, and sets aside those that have too few rows.
fn Search.shortlist(self, prime: Int) -> Shortlist fails UnluckyPrime {
  spare_rows = @sweep.spare_rows
  (leads, swept) = @screen(@columns, spare_rows, prime)
  var found = Shortlist { telling_rows: leads.telling_rows.map(at => spare_rows[at]) }
  for column, weights in leads.suspects {
    // What isn't 0 here isn't 0 at all.
    taken = @columns.filter(other => other < column and weights[other] != 0)
    if taken.size == spare_rows.size {
      found.too_few_rows.add(column)
    } else {
      found.suspects.get_or_insert(column, Suspect {}).add(column, weights, swept)
      found.makers.extend(taken)
    }
  }

  found
}

// This prime has to find the same suspects as the first one did.
fn Search.add_prime(self, edit shortlist: Shortlist, prime: Int) fails UnluckyPrime {
  involved =
    @columns.filter(column => shortlist.suspects.has(column) or shortlist.makers.has(column))
  (leads, swept) = @screen(involved, shortlist.telling_rows, prime)
  if leads.suspects.size != shortlist.suspects.size { fail UnluckyPrime {} }
  for column, weights in leads.suspects {
    edit suspect = shortlist.suspects.get(column) else fail UnluckyPrime {}
    suspect.add(column, weights, swept)
  }
}

// Sweeps the fixed effects out of `columns` modulo the prime, and screens what's left on `on_rows`.
fn Search.screen(self, columns: [Int], on_rows: [Int], prime: Int) -> (Leads, Swept)
    fails UnluckyPrime {
  var residues = @rows.map(row => List.filled(row.size, 0))
  for at, row in @rows {
    for column in columns {
      :exact(value) = row[column] else panic("a rounded column isn't searched")
      if value.is_zero() { continue }
      residues[at][column] = modular.quotient(value.numerator, value.denominator, prime)
        else fail UnluckyPrime {}
    }
  }

  swept = @sweep.apply(residues, prime) else fail UnluckyPrime {}
  leads = screening.screen(on_rows.map(at => swept.rows[at]), columns, @unusable, prime)
  (leads, swept)
}

fn Suspect.add(edit self, column: Int, weights: [Int], swept: Swept) {
  @weights.push(weights.list())
  @group_values.push(swept.group_values(weights, column))
}

// Turns suspects into combinations, until one needs more primes. The rest are often as long.
fn Search.recover(
  self,
  edit suspects: Map<Int, Suspect>,
  from: Recovery,
  edit combinations: Map<Int, Combination>,
) fails UnluckyPrime {
  for column in suspects.keys() {
    found = @combination_of(suspects[column], from) else return

    // The column has too few rows after all, and the first prime divided one of its weights.
    if found.multiples.size == @sweep.spare_rows.size { fail UnluckyPrime {} }
    combinations[column] = found
    _ = suspects.swap_remove(column)
  }
}

// This is none if there are too few primes.
fn Search.combination_of(self, suspect: Suspect, from: Recovery) -> Combination? {
  var shared = Denominator()
  weights = try from.fractions(suspect.weights, edit shared)
  group_values = try from.fractions(suspect.group_values, edit shared)
  multiples = List.filled_by(weights.size, column => Multiple {
    column,
    times: shared.numerator_of(weights[column]),
  })

  Combination {
    multiples: multiples.filter(multiple => not multiple.times.is_zero()),
    divisor: shared.common,
    effects: @sweep.by_effect(group_values.map(value => shared.numerator_of(value))),
  }
}

pub fn checked(
  proposals: Map<Int, Combination>,
  rows: [List<Number>],
  groups: [Groups],
) -> Map<Int, Combination> {
  claim every column, found in result { reproduces(found, column, rows, groups) }

  var accepted = Map<Int, Combination>()
  for column, proposal in proposals {
    if proposal.check(column, rows, groups) { accepted[column] = proposal }
  }

  accepted
}
