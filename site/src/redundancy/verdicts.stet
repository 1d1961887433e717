// Gives each column of a matrix its verdict, from what the exact search and the floats have found.
import ./absorption
import ./closeness { Approximation }
import ./combination { Combination, Groups, reproduces }
import ../numbers/number { Number }

pub type Verdict =
  | distinct
  | absorbed(Combination)
  // It's absorbed too, but it's rounded, so no fractions could be the values of its groups.
  | constant_within(effect: Int)
  | redundant(Combination)
  | too_few_rows
  | close(Approximation)

pub fn Verdict.is_absorbed(self) -> Bool { self is :absorbed(_) | :constant_within(_) }

pub spec fn absorber_in(verdict: Verdict) -> Int? {
  if verdict is :constant_within(effect) { effect } else { none }
}

pub type Audit {
  pub readonly lines: List<Int>,
  pub readonly rows: List<List<Number>>,
  // One for each fixed effect.
  pub readonly groups: List<Groups>,
  pub readonly verdicts: List<Verdict>,
}
  // A column is called redundant only with an exact combination that reproduces it on every row.
  claim every column in 0..@verdicts.size {
    if @verdicts[column] is :redundant(found) { reproduces(found, column, @rows, @groups) }
  }
  // It's called absorbed only with exact values for groups that do so without any column's help.
  claim every column in 0..@verdicts.size {
    if @verdicts[column] is :absorbed(found) {
      reproduces(found, column, @rows, @groups)
        and found.multiples.is_empty()
        and not found.effects.is_empty()
    }
  }
  // Any column at all could be made from as many others as there are rows, so that shows nothing.
  claim every verdict in @verdicts {
    if verdict is :redundant(found) { found.multiples.size < @rows.size }
  }
  // No combination uses a column that has too few rows.
  claim every verdict in @verdicts {
    if verdict is :redundant(found) {
      every multiple in found.multiples { @verdicts[multiple.column] is not :too_few_rows }
    }
  }

// `absorbers` has an item for each column, which is none unless it's rounded and absorbed.
pub fn judge(
  take lines: List<Int>,
  take rows: List<List<Number>>,
  take groups: List<Groups>,
  absorbers: [Int?],
) -> Audit {
  require not rows.is_empty()
  claim identical(result.rows, old rows)
    and result.lines == old lines
    and result.groups == old groups
  claim result.verdicts.size == absorbers.size
  claim every column, verdict in result.verdicts { absorber_in(verdict) == absorbers[column] }

  width = absorbers.size
  found = absorption.find(rows, width, groups)
  close = closeness.find(
    List.filled_by(width, column => if found.has(column) or absorbers[column] is not none {
      none
    } else {
      some(rows.map(row => row[column].to_float()))
    }),
    groups,
  )

  var verdicts = List<Verdict>()
  for column in 0..width {
    proposed: Verdict = if absorbers[column] is some(effect) {
      :constant_within(effect)
    } else if found.combinations.get(column) is some(exact) {
      if exact.multiples.is_empty() and not exact.effects.is_empty() {
        :absorbed(exact)
      } else {
        :redundant(exact)
      }
    } else if found.too_few_rows.has(column) {
      :too_few_rows
    } else if close.get(column) is some(fit) {
      :close(fit)
    } else {
      :distinct
    }

    // Rounded columns use up rows too, so one that the search relied on may have had too few.
    taken = columns_in(proposed)

    // The exact search has already counted the rows that its fixed effects use.
    rows_used = taken.size + if proposed is :close(fit) { fit.rows_used_by_effects } else { 0 }
    is_short = rows_used >= rows.size or taken.any(other => verdicts[other] is :too_few_rows)
    verdicts.push(if is_short { :too_few_rows } else { proposed })
  }

  Audit { lines, rows, groups, verdicts }
}

fn columns_in(verdict: Verdict) -> List<Int> {
  match verdict {
    :distinct | :absorbed(_) | :constant_within(_) | :too_few_rows => []
    :redundant(exact) => exact.multiples.map(multiple => multiple.column)
    :close(fit) => fit.columns()
  }
}
