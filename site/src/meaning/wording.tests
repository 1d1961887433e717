import ./segments
import ../model/design
import ../model/helpers { design_of, formula_from }
import ../model/variables { Choice }
import ../sample/sample { Sample }

fn explained(design: Design, column: Int) -> Explanation {
  explain(design, reading.of(design, column))
}

fn said(formula: Str, column: Int, rows: Str = "") -> Text {
  found = explained(design_of(formula, rows: rows), column)
  tips = found.tips.map(tip => " {tip.plain_text()}").join("")
  "{found.title}: {found.sentence.plain_text()}{tips}"
}

test "each kind of interaction has its own words" {
  expect said("trips ~ price * hour", 3)
    == "Change in slope: How much higher the slope of trips on price is for each extra unit of hour."
  expect said("trips ~ service * city", 4)
    == "Difference in differences: How much higher the gap in trips by service (Solo minus Pool) "
      + "is when city is Boston rather than Austin."
  expect said("trips ~ service * city * price", 11)
    == "3-way interaction: How much higher the interaction of price and service (Solo minus Pool) "
      + "is when city is Chicago rather than Austin."
}

test "a level that has its own column is described without a baseline" {
  expect said("trips ~ 0 + city", 1)
    == "Group's starting point: The expected value of trips where city is Boston."
  expect said("trips ~ city / price", 5)
    == "Slope: How much higher expected trips is for each extra unit of price, where city is Chicago."
}

test "natural logarithms are read as percentages" {
  expect said("log(trips) ~ log(price)", 1)
    .ends_with("1% more price goes with about β% more trips.")
  expect said("trips ~ log(price)", 1).ends_with("about β/100 more trips.")
  expect said("log(trips) ~ city", 1).ends_with("about 100·β% more trips.")
  expect not said("log10(trips) ~ log2(price)", 1).contains("%")
}

test "a zero that's outside the sample, or can't happen, is pointed out" {
  rows = "a,b,c,d\n2,-1,0,-3\n9.5,1,4,-2"
  expect said("a + b + c + d", 0, rows: rows).ends_with("range of a (2 to 9.5) and d (-3 to -2).")
  expect said("a + log(a)", 0)
    .ends_with("That point may not exist, since a and log(a) share their data.")
  expect said("a + I(a^2)", 0) == "Starting point: The expected value of y where a is 0."
}

test "every baseline that a sentence names is the chosen one" {
  (city, service) = (each("Austin", "Boston", "Chicago"), each("Pool", "Solo"))
  formula = each("price * city * service", "0 + service * city", "city / service")
  model = design_of(formula, city: city, service: service)
  for column in 0..model.columns.size {
    named = explained(model, column).sentence.phrases.filter(phrase => phrase.tone == :baseline)
    expect named.all(phrase => phrase.text == city or phrase.text == service)
  }
}

// Everything that's said about each column and each segment, in no particular order.
fn all_that_is_said(formula: Str, city: Choice) -> List<Text> {
  var choices = Map<Text, Choice>()
  choices["city"] = city
  model = design.build(formula, Frozen.of(Sample {}), choices)
  cards = List.filled_by(model.columns.size, column => {
    found = explained(model, column)
    words = [recipe(model, column), found.sentence].list() + found.tips
    "{model.name(column)} {found.title} {words.map(prose => marked(prose)).join(" ")}"
  })

  equations = segments.list(model).0.map(segment => {
    columns =
      segment.summands.flat_map(summand => summand.columns.map(column => model.name(column)))
    "{marked(segment_name(model, segment.levels))}: {columns.sorted().join(" ")}"
  })

  (cards + equations).sorted()
}

fn marked(prose: Prose) -> Text {
  prose.phrases
    .map(phrase => if phrase.tone == :baseline { "*{phrase.text}*" } else { "{phrase.text}" })
    .join("")
}

// This is R's relevel. Anything that took the first level for the baseline would differ.
test "choosing a baseline says just what listing that level first would" (bits: u16) {
  (baseline, reordered) =
    each(("Boston", "Boston, Austin, Chicago"), ("Chicago", "Chicago, Austin, Boston"))
  formula = formula_from(bits)
  expect all_that_is_said(formula, Choice { levels: "Austin, Boston, Chicago", baseline })
    == all_that_is_said(formula, Choice { levels: reordered })
}

test "a coefficient that isn't a plain comparison says what it is instead" {
  expect said("y ~ a + I(a^2)", 1)
    == "Slope at zero: The slope of y on a where that is 0. Elsewhere, its square bends the line."
  expect said("y ~ a + I(a^2)", 2)
    == "Curvature: Half of how much the slope of y rises with each extra unit of a."
  expect said("y ~ a + log(a)", 2)
    .ends_with("log(a) and a share their data, so read their coefficients together.")
  expect said("y ~ city:service", 2).ends_with("because (Intercept) covers the same ground.")
}

test "an outcome that isn't named isn't called y if a variable is" {
  expect said("~ x + y", 2)
    == "Slope: How much higher expected (outcome) is for each extra unit of y, holding x fixed."
}

test "a category that's made from a square still has its baseline named" {
  expect said("y ~ a + factor(a^2)", 0).contains("where a is 0 and a^2 is A.")
}

// A sentence has to tell all that its comparison says, since only the comparison is carried out.
test "a sentence keeps the outcome apart, and names each baseline that it depends on" {
  forms: List<Text> = ["y", "outcome", "I(y^2)", "factor(y)", "factor(y^2)", "I(y > 1)", "city"]
  model = design_of("~ {each(forms)} {each("+", "*", "/")} {each(forms)}")
  expect model.variables.all(variable => not variable.node.sources().has(model.outcome()))
  for column in 0..model.columns.size {
    :comparison(found) = reading.of(model, column) else continue
    involved = found.pinned + found.moves.map(move => move.variable)
    named = explained(model, column).sentence.phrases.filter(phrase => phrase.tone == :baseline)
    expect named.filter_map(phrase => phrase.variable).sorted()
      == involved.filter(variable => model.variables[variable].category is not none).sorted()
  }
}

test "beside fixed effects, each coefficient means what it does beside an intercept, net of them" (
  bits: u16,
) {
  city = each("Austin", "Chicago")
  plain = design_of(formula_from(bits | 1), city: city)
  fixed = design_of("{formula_from(bits)} | city + zone:week", city: city)
  for column in 0..fixed.columns.size {
    before = explained(plain, column + 1).sentence
      .plain_text()
      .replace("(Intercept) covers the same ground", "fixed effects set the starting points")
    expect explained(fixed, column).sentence.plain_text()
      == "{before} This is net of the city and zone^week fixed effects."
  }
}

test "a coefficient that isn't a plain comparison is net of the fixed effects too" {
  formula = each("a + I(a^2)", "a + log(a)", "city:service")
  expect said("y ~ {formula} | week", each(0, 1))
    .ends_with(". This is net of the week fixed effect.")
}

test "an outcome that isn't named isn't called y if a fixed effect is" {
  expect said("~ x | y", 0).contains("expected (outcome) is")
}
