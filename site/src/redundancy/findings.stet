// Turns verdicts into what's shown: an equation, the reason for it, and its arithmetic on each row.
import ./audit { Audit, Check, Verdict }
import ./combination { Combination }
import ../model/design { Design }
import ../numbers/number { Number }
import ../numbers/ratio { Ratio }

pub table Severity | label: Str {
  redundant        | "Redundant"
  too_close        | "Too close to call"
  too_few_rows     | "Too few rows"
  near             | "Near miss"
}

pub data Finding { key column: Int, severity: Severity, summands: List<Summand>, reason: Text }
pub data Summand { key column: Int, weight: Number }

// The exact duplicates come first.
pub fn list(design: Design, check: Check) -> List<Finding> {
  // What's shown as redundant is what passed the check, with the same weights, and all of it.
  claim every finding in result {
    if finding.severity == :redundant { is_backed_by(finding, check) }
  }

  claim if check is :done(checked) {
    every column, verdict in checked.verdicts {
      if verdict is :redundant(_) {
        any finding in result { finding.column == column and finding.severity == :redundant }
      }
    }
  }

  :done(checked) = check else return []
  var found = List<Finding>()
  for column, verdict in checked.verdicts {
    severity = severity_of(verdict) else continue
    summands = summands_of(verdict)
    found.push(Finding {
      column,
      severity,
      summands,
      reason: reason_for(design, severity, summands),
    })
  }

  found.sorted_by(finding => Int(finding.severity))
}

spec fn is_backed_by(finding: Finding, check: Check) -> Bool {
  :done(checked) = check else return false
  checked.verdicts.get(finding.column) is some(:redundant(exact))
    and spell_out(finding.summands, exact)
}

spec fn spell_out(summands: [Summand], exact: Combination) -> Bool {
  summands.size == exact.multiples.size and every at, multiple in exact.multiples {
    summands[at].column == multiple.column
      and summands[at].weight is :exact(weight)
      and weight.is_worth(multiple.times.value(), exact.divisor.value())
  }
}

fn severity_of(verdict: Verdict) -> Severity? {
  claim (result == Severity.redundant) == (verdict is :redundant(_))

  match verdict {
    :distinct => none
    :redundant(_) => Severity.redundant
    :too_few_rows => Severity.too_few_rows
    :close(fit) => if fit.is_within_rounding { Severity.too_close } else { Severity.near }
  }
}

fn summands_of(verdict: Verdict) -> List<Summand> {
  claim if verdict is :redundant(exact) { spell_out(result, exact) }

  match verdict {
    :distinct | :too_few_rows => []
    :redundant(exact) => exact.multiples.map(multiple => Summand {
      column: multiple.column,
      weight: :exact(Ratio(multiple.times, exact.divisor)),
    })
    :close(fit) =>
      fit.columns().map(column => Summand { column, weight: :rounded(fit.weights[column]) })
  }
}

fn reason_for(design: Design, severity: Severity, summands: [Summand]) -> Text {
  match (severity, summands) {
    (:near, _) => "Earlier columns almost make this one, so its estimate may be very imprecise."
    (:too_close, _) => "This holds to within rounding, so software would probably drop the column, "
      + "but no exact combination was found."
    (:too_few_rows, _) =>
      "These rows can't separate it from earlier columns, though more rows might."
    (:redundant, []) => "It's 0 on every row, so the sample says nothing about its coefficient."
    (:redundant, [only]) if design.columns[only.column].term.is_intercept() =>
      "It never varies in the sample, so it can't be told apart from the intercept."
    (:redundant, [only]) => "It moves in lockstep with {design.name(only.column)}, so the two can't be estimated separately."
    (:redundant, _) => "Earlier columns already make this one, so it can't be estimated separately."
  }
}

pub fn Finding.relation(self) -> Text {
  if @severity == :redundant { "=" } else { "≈" }
}

// What goes before a column in a sum, such as " − 2.5 × ". An exact weight is never shortened.
pub fn Summand.prefix(self, is_first: Bool) -> Text {
  size = match @weight.abs() {
    :exact(value) => value.exact_text()
    :rounded(value) => number.rough_text(value)
  }

  joint = sign(is_first, @weight.is_negative())
  if size == "1" { joint } else { "{joint}{size} × " }
}

table sign(is_first: Bool, is_negative: Bool) -> Str {
  true  | false => ""
  true  | true  => "−"
  false | false => " + "
  false | true  => " − "
}

// Writes the sum, with whatever `operand` gives for each column.
pub fn Finding.sum_text(self, operand: fn(Int) -> Text) -> Text {
  var text = ""
  for index, summand in @summands {
    text.add("{summand.prefix(index == 0)}{operand(summand.column)}")
  }

  if text.is_empty() { "0" } else { text }
}

// The sum with one row's numbers put in.
pub fn Finding.working(self, row: [Number]) -> Text {
  @sum_text(column => if row[column].is_negative() {
    "({row[column].full_text()})"
  } else {
    row[column].full_text()
  })
}

// The columns that software would drop, and whose effect would then land partly on this one.
pub fn absorbed_by(found: [Finding], column: Int) -> List<Int> {
  found
    .filter(
      finding => finding.severity != :near
        and finding.summands.any(summand => summand.column == column)
    )
    .map(finding => finding.column)
}
