import ./design { Design }
import ./variables { Choice }
import ../sample

// Without rows, city has three levels and service has two, and other names are numbers.
pub fn design_of(formula: Str, rows: Str = "", city: Str = "", service: Str = "") -> Design {
  var choices = Map<Text, Choice>()
  choices["city"] = Choice { levels: "Austin, Boston, Chicago", baseline: city }
  choices["service"] = Choice { levels: "Pool, Solo", baseline: service }
  design.build(formula, Frozen.of(sample.read(rows)), choices)
}

// Each of the 16 bits picks one of the terms that four variables can make.
pub fn formula_from(bits: u16) -> Text {
  names: List<Text> = ["price", "city", "hour", "service"]
  var formula = "y ~ {bits & 1}"
  for term in 1..16 {
    members = [0, 1, 2, 3].filter(index => ((term >> index) & 1) == 1).map(index => names[index])
    if ((bits >> term) & 1) == 1 { formula.add(" + {members.join(":")}") }
  }

  formula
}
