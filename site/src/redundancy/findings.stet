// Turns verdicts into what's shown: an equation, the reason for it, and its arithmetic on each row.
import ./audit { Check }
import ./combination { Combination }
import ./verdicts { Audit, Verdict }
import ../meaning/prose
import ../model/design { Design }
import ../numbers/number { Number }
import ../numbers/ratio { Ratio }

pub table Severity | label: Str {
  redundant        | "Redundant"
  absorbed         | "Absorbed"
  too_close        | "Too close to call"
  too_few_rows     | "Too few rows"
  near             | "Near miss"
}

// `effects` are the fixed effects that its equation names.
pub data Finding {
  key column: Int,
  severity: Severity,
  summands: List<Summand>,
  effects: List<Int>,
  reason: Text,
}

pub data Summand { column: Int, weight: Number }

// One piece of a sum as it's written, with its sign and weight in `prefix`.
pub data Piece { prefix: Text, operand: Operand }
pub type Operand = column(Int) | effect(Int) | zero

// The exact duplicates come first.
pub fn list(design: Design, check: Check) -> List<Finding> {
  // What's shown as redundant or absorbed is what passed the check, with the same weights and fixed
  // effects, and all of it.
  claim every finding in result {
    if finding.severity is :redundant | :absorbed { is_backed_by(finding, check) }
  }

  claim if check is :done(checked) {
    every column, verdict in checked.verdicts {
      if verdict is :redundant(_) {
        any finding in result { finding.column == column and finding.severity == :redundant }
      }
    }
  }

  claim if check is :done(checked) {
    every column, verdict in checked.verdicts {
      if verdict is :absorbed(_) | :constant_within(_) {
        any finding in result { finding.column == column and finding.severity == :absorbed }
      }
    }
  }

  :done(checked) = check else return []
  var found = List<Finding>()
  for column, verdict in checked.verdicts {
    severity = severity_of(verdict) else continue
    summands = summands_of(verdict)
    effects = effects_of(verdict)
    found.push(Finding {
      column,
      severity,
      summands,
      effects,
      reason: reason_for(design, severity, summands, effects),
    })
  }

  found.sorted_by(finding => Int(finding.severity))
}

spec fn is_backed_by(finding: Finding, check: Check) -> Bool {
  :done(checked) = check else return false
  match (finding.severity, checked.verdicts.get(finding.column)) {
    (:redundant, some(:redundant(exact))) | (:absorbed, some(:absorbed(exact))) =>
      spell_out(finding.summands, exact) and finding.effects == exact.effects.map(own => own.effect)
    (:absorbed, some(:constant_within(effect))) =>
      finding.summands.is_empty() and finding.effects == [effect]
    else => false
  }
}

spec fn spell_out(summands: [Summand], exact: Combination) -> Bool {
  summands.size == exact.multiples.size and every at, multiple in exact.multiples {
    summands[at].column == multiple.column
      and summands[at].weight is :exact(weight)
      and weight.is_worth(multiple.times.value(), exact.divisor.value())
  }
}

fn severity_of(verdict: Verdict) -> Severity? {
  claim (result == Severity.redundant) == (verdict is :redundant(_))
  claim (result == Severity.absorbed) == (verdict is :absorbed(_) | :constant_within(_))

  match verdict {
    :distinct => none
    :absorbed(_) | :constant_within(_) => Severity.absorbed
    :redundant(_) => Severity.redundant
    :too_few_rows => Severity.too_few_rows
    :close(fit) => if fit.is_within_rounding { Severity.too_close } else { Severity.near }
  }
}

fn summands_of(verdict: Verdict) -> List<Summand> {
  claim if verdict is :redundant(exact) { spell_out(result, exact) }

  match verdict {
    :distinct | :absorbed(_) | :constant_within(_) | :too_few_rows => []
    :redundant(exact) => exact.multiples.map(multiple => Summand {
      column: multiple.column,
      weight: :exact(Ratio(multiple.times, exact.divisor)),
    })
    :close(fit) =>
      fit.columns().map(column => Summand { column, weight: :rounded(fit.weights[column]) })
  }
}

fn effects_of(verdict: Verdict) -> List<Int> {
  match verdict {
    :distinct | :too_few_rows => []
    :absorbed(exact) | :redundant(exact) => exact.effects.map(own => own.effect)
    :constant_within(effect) => [effect]
    :close(fit) => fit.effects
  }
}

fn reason_for(design: Design, severity: Severity, summands: [Summand], effects: [Int]) -> Text {
  makers = makers_of(not summands.is_empty(), not effects.is_empty())
  match (severity, summands) {
    (:absorbed, _) => why_absorbed(effects.map(effect => design.groupings[effect].label))
    (:near, _) => "{makers} almost make this one, so its estimate may be very imprecise."
    (:too_close, _) => "This holds to within rounding, so software would probably drop the column, "
      + "but no exact combination was found."
    (:too_few_rows, _) if design.expansion.has_effects() => "These rows can't separate it from the fixed effects and earlier columns, though more rows might."
    (:too_few_rows, _) =>
      "These rows can't separate it from earlier columns, though more rows might."
    (:redundant, []) => "It's 0 on every row, so the sample says nothing about its coefficient."
    (:redundant, [only]) if design.columns[only.column].term.is_intercept() =>
      "It never varies in the sample, so it can't be told apart from the intercept."
    (:redundant, [only]) if effects.is_empty() => "It moves in lockstep with {design.name(only.column)}, so the two can't be estimated separately."
    (:redundant, _) => "{makers} already make this one, so it can't be estimated separately."
  }
}

table makers_of(has_columns: Bool, has_effects: Bool) -> Str {
  _     | false => "Earlier columns"
  true  | true  => "Earlier columns and fixed effects"
  false | true  => "Fixed effects"
}

fn why_absorbed(effects: [Text]) -> Text {
  names = prose.listed(effects.map(label => prose.word(label, :plain))).plain_text()
  if effects.size == 1 {
    "It can't be estimated, because it's absorbed by {names}: it never varies within a group."
  } else {
    "It can't be estimated, because it's absorbed by {names} together: it's a sum of one value for each of a row's groups."
  }
}

pub fn Severity.is_exact(self) -> Bool { self is :redundant | :absorbed }

pub fn Finding.relation(self) -> Text {
  if @severity.is_exact() { "=" } else { "≈" }
}

// What goes before a column in a sum, such as " − 2.5 × ". An exact weight is never shortened.
fn Summand.prefix(self, is_first: Bool) -> Text {
  size = match @weight.abs() {
    :exact(value) => value.exact_text()
    :rounded(value) => number.rough_text(value)
  }

  joint = sign(is_first, @weight.is_negative())
  if size == "1" { joint } else { "{joint}{size} × " }
}

table sign(is_first: Bool, is_negative: Bool) -> Str {
  true  | false => ""
  true  | true  => "−"
  false | false => " + "
  false | true  => " − "
}

// The right side of the equation, which has the columns and then the fixed effects.
pub fn Finding.sum(self) -> List<Piece> {
  var pieces = List<Piece>()
  for summand in @summands {
    pieces.push(Piece {
      prefix: summand.prefix(pieces.is_empty()),
      operand: :column(summand.column),
    })
  }

  for effect in @effects {
    pieces.push(Piece { prefix: sign(pieces.is_empty(), false), operand: :effect(effect) })
  }

  if pieces.is_empty() { [Piece { prefix: "", operand: :zero }] } else { pieces }
}

// The sum with one row's numbers put in. `group_values` has one for each of `effects`.
pub fn Finding.working(self, row: [Number], group_values: [Number]) -> Text {
  var text = ""
  for piece in @sum() {
    written = match piece.operand {
      :column(column) => as_operand(row[column])
      :effect(effect) =>
        as_operand(group_values[@effects.find(effect) else panic("it's in the sum")])
      :zero => "0"
    }

    text.add("{piece.prefix}{written}")
  }

  text
}

fn as_operand(value: Number) -> Text {
  if value.is_negative() { "({value.full_text()})" } else { value.full_text() }
}

// The value of row `at`'s group, for each fixed effect that the column's equation names. There can
// be a great many, so they're only put in lowest terms when they're shown.
pub fn group_values(checked: Audit, column: Int, at: Int) -> List<Number> {
  claim if checked.verdicts.get(column) is some(:absorbed(exact) | :redundant(exact)) {
    result.size == exact.effects.size and every position, own in exact.effects {
      result[position] is :exact(shown)
        and own.on_row(checked.groups, at) is some(value)
        and shown.is_worth(value.value(), exact.divisor.value())
    }
  }

  :absorbed(exact) | :redundant(exact) = checked.verdicts[column] else return []
  exact.effects.map(own => {
    value = own.on_row(checked.groups, at) else panic("the check found a value for every row")
    Number.exact(Ratio(value, exact.divisor))
  })
}

// The columns that software would drop, and whose effect would then land partly on this one.
pub fn dropped_onto(found: [Finding], column: Int) -> List<Int> {
  found
    .filter(
      finding => finding.severity != :near
        and finding.summands.any(summand => summand.column == column)
    )
    .map(finding => finding.column)
}
