// Finds the redundant columns of a matrix. Exact elimination would build numbers as long as the
// whole matrix's determinant, so it's done modulo primes, and only as many as the weights
// themselves need.
import ./combination { Combination, Groups, Multiple, reproduces }
import ./modular { Primes }
import ./recovery { Fractions, Recovery }
import ./screening { Leads }
import ./sweep { Sweep }
import ../numbers/number { Number }

// Each column that the earlier ones can make is in one of these. A combination that takes a column
// for each row is slow to work out and shows nothing, so it's skipped wherever that can be
// foreseen.
pub data Made { combinations: Map<Int, Combination>, too_few_rows: Set<Int> = Set() }

pub fn Made.has(self, column: Int) -> Bool {
  @combinations.has(column) or @too_few_rows.has(column)
}

// Looks only at `columns`, and takes the help of just `effects`. A column in `unusable` may be
// made, but is never used to make another.
pub fn find(
  rows: [List<Number>],
  columns: [Int],
  groups: [Groups] = [],
  effects: [Int] = [],
  unusable: Set<Int> = Set(),
) -> Made {
  claim every column, found in result.combinations { reproduces(found, column, rows, groups) }

  exact = columns.filter(column => rows.all(row => row[column] is :exact(_)))
  steps = sweep.of(rows.size, groups, effects)

  // Few primes can mislead, so this hardly ever goes around again.
  var primes = Primes()
  loop {
    proposed = attempt(rows, exact, steps, unusable, edit primes) else continue
    confirmed = checked(proposed.combinations, rows, groups)
    if confirmed.size == proposed.combinations.size {
      return Made { ..proposed, combinations: confirmed }
    }
  }
}

// This is none if two primes disagree. A false lead may have hidden a true one, so nothing is kept.
fn attempt(
  rows: [List<Number>],
  columns: [Int],
  steps: Sweep,
  unusable: Set<Int>,
  edit primes: Primes,
) -> Made? {
  var used: List<Int> = [primes.next()]
  leads = try screened(rows, columns, steps, steps.spare_rows, unusable, used[0])

  // A suspect's weights and groups' values modulo each of the primes, until they're recovered.
  var open = Map<Int, List<List<Int>>>(), made = Made { combinations: Map() }
  var makers = Set<Int>()
  for column, residues in leads.suspects {
    // What isn't 0 here isn't 0 at all.
    taken = columns.filter(other => other < column and residues[other] != 0)
    if taken.size == steps.spare_rows.size {
      made.too_few_rows.add(column)
    } else {
      open[column] = [residues]
      makers.extend(taken)
    }
  }

  few_rows = leads.telling_rows.map(at => steps.spare_rows[at])
  loop {
    recovery = Recovery(used)
    for column in open.keys() {
      // The rest are often as long, and a try that fails is slow.
      found = combination_of(recovery.fractions(open[column]) else break, column, steps)

      // The column has too few rows after all, and the first prime divided one of its weights.
      if found.multiples.size == steps.spare_rows.size { return none }
      made.combinations[column] = found
      _ = open.swap_remove(column)
    }

    if open.is_empty() { return made }
    involved = columns.filter(column => open.has(column) or makers.has(column))
    for _ in 0..used.size.ceil_div(2) {
      prime = primes.next()
      used.push(prime)
      more = try screened(rows, involved, steps, few_rows, unusable, prime)
      if more.suspects.size != open.size { return none }
      for column, residues in more.suspects { (try open.get(column)).push(residues) }
    }
  }
}

// Screens the swept matrix on `spare_rows`, and puts the groups' values after each suspect's
// weights.
fn screened(
  rows: [List<Number>],
  columns: [Int],
  steps: Sweep,
  spare_rows: [Int],
  unusable: Set<Int>,
  prime: Int,
) -> Leads? {
  var residues = rows.map(row => List.filled(row.size, 0))
  for at, row in rows {
    for column in columns {
      :exact(value) = row[column] else panic("a rounded column isn't searched")
      if value.is_zero() { continue }
      residues[at][column] = try modular.quotient(value.numerator, value.denominator, prime)
    }
  }

  swept = try steps.apply(residues, prime)
  var leads = screening.screen(spare_rows.map(at => swept.rows[at]), columns, unusable, prime)
  for column, edit weights in leads.suspects { weights.append(swept.group_values(weights, column)) }
  leads
}

fn combination_of(found: Fractions, target: Int, steps: Sweep) -> Combination {
  multiples = List.filled_by(target, column => Multiple { column, times: found.numerators[column] })
  Combination {
    multiples: multiples.filter(multiple => not multiple.times.is_zero()),
    divisor: found.divisor,
    effects: steps.by_effect(found.numerators[target..]),
  }
}

pub fn checked(
  proposals: Map<Int, Combination>,
  rows: [List<Number>],
  groups: [Groups] = [],
) -> Map<Int, Combination> {
  claim every column, found in result { reproduces(found, column, rows, groups) }

  var accepted = Map<Int, Combination>()
  for column, proposal in proposals {
    if proposal.check(column, rows, groups) { accepted[column] = proposal }
  }

  accepted
}
