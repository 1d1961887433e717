import ./helpers { design_of, formula_from }
import ./layout { TooManyColumns }

fn names(model: Design) -> Text {
  List.filled_by(model.columns.size, column => model.name(column)).join(" ")
}

test "a category gets a column for each level but its baseline" {
  expect names(design_of("trips ~ price * city + hour"))
    == "(Intercept) price city[Boston] city[Chicago] hour price:city[Boston] price:city[Chicago]"
  expect names(design_of("trips ~ price * city", city: "Boston"))
    == "(Intercept) price city[Austin] city[Chicago] price:city[Austin] price:city[Chicago]"
}

test "without an intercept, only the first category keeps its baseline" {
  expect names(design_of("0 + price + service + city"))
    == "price service[Pool] service[Solo] city[Boston] city[Chicago]"
}

test "an interaction keeps the baseline if the term under it is missing" {
  expect names(design_of("price:service")) == "(Intercept) price:service[Pool] price:service[Solo]"
  expect names(design_of("service / city"))
    == "(Intercept) service[Solo] service[Pool]:city[Boston] service[Solo]:city[Boston] "
      + "service[Pool]:city[Chicago] service[Solo]:city[Chicago]"
  expect design_of("service:city").columns.size == 7
  expect design_of("service * city").columns.size == 6
}

test "whichever level is chosen is the one that's left out, in every term" {
  (city, service) = (each("Austin", "Boston", "Chicago"), each("Pool", "Solo"))
  cities = ["Austin", "Boston", "Chicago"].filter(level => level != city)
  other = if service == "Pool" { "service[Solo]" } else { "service[Pool]" }
  expect names(design_of("service * city", city: city, service: service))
    == "(Intercept) {other} city[{cities[0]}] city[{cities[1]}] "
      + "{other}:city[{cities[0]}] {other}:city[{cities[1]}]"
}

test "an interaction that's written in two orders has one set of columns" {
  expect names(design_of("price * city + city:price + `city` * price"))
    == "(Intercept) price city[Boston] city[Chicago] price:city[Boston] price:city[Chicago]"
}

test "the limit is 200 columns, and a model with exactly that many is accepted" {
  rows = "a" + List.filled_by(200, n => "\n{n}").join("")
  expect design_of("factor(a)", rows: rows).columns.size == 200
  expect design_of("a + factor(a)", rows: rows) fails TooManyColumns { term: "factor(a)" }
}

test "a category with one level has nothing to compare" {
  expect names(design_of("price * city", rows: "price,city\n1,Austin")) == "(Intercept) price"
}

test "a subtracted variable isn't in the model" {
  expect design_of("price + city + hour - city").used_variables() == [0, 2]
}

test "too many columns are refused, and the term is named" {
  expect design_of("city:zone:state:region:market") fails TooManyColumns {
    term: "city:zone:state:region:market",
  }
}

test "beside fixed effects, the columns are those that follow an intercept" (bits: u16) {
  city = each("Austin", "Boston")
  plain = design_of(formula_from(bits | 1), city: city)
  fixed = design_of("{formula_from(bits)}{each("", " - 1")} | city + week", city: city)
  expect fixed.columns == plain.columns[1..]
}

test "neither groups nor the intercept that they replace count toward the limits" {
  rows = "a,b" + List.filled_by(201, n => "\n{n},{n}").join("")
  expect design_of("factor(a) | b", rows: rows).columns.size == 200
  expect design_of("a + factor(a) | b", rows: rows) fails TooManyColumns { term: "factor(a)" }
  header = List.filled_by(201, n => "x{n}").join(",")
  expect design_of(". | x0", rows: header).columns.size == 200
}
