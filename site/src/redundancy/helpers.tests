import ./audit { Check }
import ./findings { Finding, Operand }
import ./verdicts { Audit }
import ../model/design { Design }
import ../model/helpers as models { design_of }

pub const rides = "price,city,km\n10,Austin,2\n2.5,Boston,3\n4,Boston,7\n6,Chicago,1\n7,Austin,5"

pub fn checked(formula: Str, rows: Str) -> Check { audit.run(design_of(formula, rows: rows)) }

pub fn audited(formula: Str, rows: Str) -> Audit {
  :done(found) = checked(formula, rows) else panic("the check didn't run")
  found
}

pub fn findings_in(formula: Str, rows: Str) -> List<Finding> {
  model = design_of(formula, rows: rows)
  findings.list(model, audit.run(model))
}

// Each finding, in the pieces that the page draws.
pub fn equations(formula: Str, rows: Str) -> List<Text> {
  model = design_of(formula, rows: rows)
  findings_in(formula, rows).map(finding => {
    sum = finding.sum().map(piece => "{piece.prefix}{name_of(piece.operand, model)}").join("")
    "{finding.severity.label}: {model.name(finding.column)} {finding.relation()} {sum}"
  })
}

fn name_of(operand: Operand, model: Design) -> Text {
  match operand {
    :column(column) => model.name(column)
    :effect(effect) => "{model.groupings[effect].label} effect"
    :zero => "0"
  }
}
