import ./design { Design }
import ./variables { Choice }
import ../sample/sample

// Without rows, city has three levels and service has two, and other names are numbers.
pub fn design_of(formula: Str, rows: Str = "", city: Str = "", service: Str = "") -> Design {
  var choices = Map<Text, Choice>()
  choices["city"] = Choice { levels: "Austin, Boston, Chicago", baseline: city }
  choices["service"] = Choice { levels: "Pool, Solo", baseline: service }
  design.build(formula, Frozen.of(sample.read(rows)), choices)
}

// Each of the 16 bits picks one of the terms that four variables can make.
pub fn formula_from(bits: u16) -> Text {
  names: List<Text> = ["price", "city", "hour", "service"]
  var formula = "y ~ {bits & 1}"
  for term in 1..16 {
    members = [0, 1, 2, 3].filter(index => ((term >> index) & 1) == 1).map(index => names[index])
    if ((bits >> term) & 1) == 1 { formula.add(" + {members.join(":")}") }
  }

  formula
}

// City absorbs treated, week absorbs post, and the two together absorb tenure.
pub const three_weeks = """
  city,week,treated,post,price,tenure,fare
  Austin,1,0,0,8,1,17
  Austin,2,0,0,9,2,19
  Austin,3,0,1,12,3,25
  Boston,1,1,0,10,5,22.5
  Boston,2,1,0,14,6,30.5
  Boston,3,1,1,11,7,24.5
  Chicago,1,0,0,7,11,18
  Chicago,2,0,0,13,12,30
  Chicago,3,0,1,9,13,22
  """

// Each city has one population and one fare for a kilometer, each region one tax, and each week one
// price of fuel.
pub const populations = """
  city,region,week,population,tax,fuel,price,km,fare
  Austin,South,1,960000,6,3.1,8,2,3
  Austin,South,2,960000,6,3.4,9,4,6
  Austin,South,3,960000,6,3.2,12,6,9
  Boston,North,1,650000,9,3.1,10,3,6
  Boston,North,2,650000,9,3.4,14,5,10
  Boston,North,3,650000,9,3.2,11,8,16
  Chicago,North,1,2700000,9,3.1,7,4,7
  Chicago,North,2,2700000,9,3.4,13,2,3.5
  Chicago,North,3,2700000,9,3.2,9,8,14
  """
