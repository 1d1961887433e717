import test_tabs { BrowserTab, css, open_tab }
import ./helpers { open_with }

with test_tabs

fn pick(tab: BrowserTab, title: Str) {
  tab.click("Examples")
  tab.click(title)
}

test "each example shows what its title says" {
  tab = open_tab("/")
  pick(tab, "Fixed effects swallow a fee")
  expect tab.texts(css(".finding .equation"))
    == ["airport_fee = 2 × (Intercept) + 1.25 × city[Boston] + 3 × city[Chicago]"]
  pick(tab, "A fare that's a hidden sum")
  expect tab.texts(css(".finding .equation"))
    == ["fare = 2.5 × (Intercept) + 1.1 × km + 0.35 × minutes"]
  pick(tab, "Difference in differences")
  expect tab.texts(css(".meaning")).last()
    == "How much higher the gap in trips by group (promo minus control) is when period is after rather than before."
  pick(tab, "Elasticities, city by city")
  expect tab.texts(css(".tip")).count(tip => tip.starts_with("An elasticity")) == 3
  pick(tab, "One interaction, written twice")
  expect tab.is_visible("already there, kept once")
}

test "Undo brings back the formula, the rows and the baseline" {
  tab = open_with("y ~ a", "a\nup\ndown")
  tab.click("Make up the baseline of a")
  pick(tab, "Start blank")
  expect tab.value("Model formula") == "" and tab.count(css(".coefficient")) == 0
  tab.click("Undo")
  expect tab.texts(css(".coefficient h3")) == ["(Intercept)", "a[down]"]
}

test "the notation's guide opens and closes" {
  tab = open_tab("/")
  tab.click("Notation")
  expect tab.is_visible("Short for a + b + a:b.")
  tab.press("escape")
  expect not tab.is_visible("Short for a + b + a:b.")
}

test "fixed effects have an example of difference in differences, and are in the notation" {
  tab = open_tab("/")
  pick(tab, "Difference in differences, with fixed effects")
  expect tab.texts(css(".finding .equation"))
    == ["treated[yes] = city effect", "post[yes] = week effect"]
  expect tab.texts(css(".coefficient .kind")).last() == "Difference in differences"
  tab.click("Notation")
  expect tab.is_visible("a | b + c") and tab.is_visible("a | b^c")
}
