import test_tabs { css, open_tab }
import ./helpers { enter, open_with }

with test_tabs

test "each city has an equation, and the baseline's is the plain one" {
  tab = open_tab("/")
  tab.click("Equations by group")
  tab.click("Make Boston the baseline of city")
  expect tab.texts(css("dt")) == ["city is Austin", "city is Boston", "city is Chicago"]
  expect tab.texts(css("dt .baseline")) == ["Boston"]
  expect tab.texts(css("dd")) == [
    "trips = (β0 + β2) + (β1 + β5)·price + β4·hour",
    "trips = β0 + β1·price + β4·hour",
    "trips = (β0 + β3) + (β1 + β6)·price + β4·hour",
  ]
}

test "a model with no categories has one equation" {
  tab = open_with("y ~ 0 + a * b", "")
  tab.click("Equations by group")
  expect tab.texts(css("dt")) == ["Every row"]
  expect tab.texts(css("dd")) == ["y = β0·a + β1·b + β2·a·b"]
}

test "the page says when groups are left out" {
  tab = open_with("y ~ zone + state + region + market", "")
  tab.click("Equations by group")
  expect tab.count(css("dd")) == 60
  expect tab.has_text(css("[role=tabpanel]"), "Only the first 60 groups are shown.")
}

test "each fixed effect is one summand, and makes no groups of equations" {
  tab = open_with("y ~ a * post | city + week^zone", "")
  tab.click("Equations by group")
  expect tab.texts(css("dd")) == [
    "y = city effect + week^zone effect + β0·a",
    "y = city effect + week^zone effect + β1 + (β0 + β2)·a",
  ]
  enter(tab, "Model formula", "y ~ 1 | city")
  expect tab.texts(css("dd")) == ["y = city effect"]
}
