import test_tabs { css, open_tab }

with test_tabs

test "changing a baseline updates every explanation that depends on it" {
  tab = open_tab("/")
  tab.type("Model formula", "trips ~ fare * zone + rain")
  tab.type("Levels of zone", "North, South")
  (baseline, other) = each(("North", "South"), ("South", "North"))
  tab.click("Make {baseline} the baseline of zone")
  expect tab.texts(css(".coefficient h3"))
    == ["(Intercept)", "fare", "zone[{other}]", "rain", "fare:zone[{other}]"]
  expect tab.texts(css(".meaning")) == [
    "The expected value of trips where fare is 0, zone is {baseline} and rain is 0.",
    "How much higher expected trips is for each extra unit of fare, where zone is {baseline}, holding rain fixed.",
    "How much higher expected trips is when zone is {other} rather than {baseline}, where fare is 0, holding rain fixed.",
    "How much higher expected trips is for each extra unit of rain, holding fare and zone fixed.",
    "How much higher the slope of trips on fare is when zone is {other} rather than {baseline}, holding rain fixed.",
  ]
  expect tab.texts(css(".recipe")) == [
    "The column holds 1 on every row.",
    "The column holds fare on every row.",
    "The column holds 1 where zone is {other}, and 0 elsewhere.",
    "The column holds rain on every row.",
    "The column holds fare where zone is {other}, and 0 elsewhere.",
  ]
}

test "a formula with no columns says so" {
  tab = open_tab("/")
  tab.type("Model formula", "trips ~ 0")
  expect tab.is_visible("This formula makes no columns. Add a variable, or 1 for an intercept.")
}

test "each card has its symbol and its kind" {
  tab = open_tab("/")
  expect tab.texts(css(".coefficient .beta")).join(" ") == "β0 β1 β2 β3 β4 β5 β6"
  (gap, slopes) = ("Gap from the baseline", "Difference in slopes")
  expect tab.texts(css(".kind")) == ["Starting point", "Slope", gap, gap, "Slope", slopes, slopes]
}
