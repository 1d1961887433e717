import ./design { Design }
import ./variables { Choice }
import ../sample

// Without rows, city has three levels and service has two, and other names are numbers.
pub fn design_of(formula: Str, rows: Str = "", city: Str = "", service: Str = "") -> Design {
  var choices = Map<Text, Choice>()
  choices["city"] = Choice { levels: "Austin, Boston, Chicago", baseline: city }
  choices["service"] = Choice { levels: "Pool, Solo", baseline: service }
  design.build(formula, Frozen.of(sample.read(rows)), choices)
}
