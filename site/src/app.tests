import test_tabs { css, open_tab }
import ./model/helpers as models
import ./views/helpers { enter, open_with }

with test_tabs

test "the page opens on a formula that's already unpacked" {
  tab = open_tab("/")
  expect tab.value("Model formula") == "trips ~ price * city + hour"
  expect tab.texts(css(".term b")) == ["(Intercept)", "price", "city", "price:city", "hour"]
  expect tab.texts(css(".term small"))
    == ["1 column", "1 column", "2 columns", "2 columns", "1 column"]
}

test "README.md's example runs as it's shown" {
  rows = """
    trips,price,city,fee
    412,8,Austin,2
    365,11,Austin,2
    301,14,Austin,2
    530,10,Boston,5
    462,13,Boston,5
    388,17,Boston,5
    """

  tab = open_with("trips ~ price * city + fee", rows)
  for (baseline, other, equation) in [
    ("Austin", "Boston", "fee = 2 × (Intercept) + 3 × city[Boston]"),
    ("Boston", "Austin", "fee = 5 × (Intercept) − 3 × city[Austin]"),
  ] {
    if baseline == "Boston" { tab.click("Make Boston the baseline of city") }
    expect tab.texts(css(".coefficient h3"))
      == ["(Intercept)", "price", "city[{other}]", "fee", "price:city[{other}]"]
    expect tab.texts(css(".meaning"))[1]
      == "How much higher expected trips is for each extra unit of price, where city is {baseline}, holding fee fixed."
    expect tab.texts(css(".outcome")) == ["1 is redundant in the 6 sample rows."]
    expect tab.texts(css(".finding .equation")) == [equation]
  }
}

test "work outlasts a reload, and each tab has its own" {
  tab = open_with("y ~ a", "a\nup\ndown")
  tab.click("Make up the baseline of a")
  enter(open_tab("/"), "Model formula", "z ~ b")
  tab.reload()
  expect tab.texts(css(".coefficient h3")) == ["(Intercept)", "a[down]"]
}

test "after a change of baseline, nothing is left over that a fresh page wouldn't show" {
  set_time_limit(120s)
  tab = open_tab("/")
  section = css("[role=tab]", text: each("Coefficients", "Equations by group", "Design matrix"))
  tab.click(section)
  before = tab.texts(css("[role=tabpanel]"))
  tab.click("Make Chicago the baseline of city")
  expect tab.texts(css("[role=tabpanel]")) != before
  updated = tab.screen()
  tab.reload()
  tab.click(section)
  expect tab.screen() == updated
}

test "the page still works when nothing can be saved" {
  tab = open_tab("/")
  tab.set_storage_full(true)
  enter(tab, "Model formula", "trips ~ hour")
  expect tab.texts(css(".coefficient h3")) == ["(Intercept)", "hour"]
}

test "every part fits a phone" {
  tab = open_tab("/")
  tab.resize(360, 740)
  tab.click("Make Chicago the baseline of city")
  tab.click("Check every row of price:city[Boston]")
  for section in ["Coefficients", "Equations by group", "Design matrix"] {
    tab.click(css("[role=tab]", text: section))
    expect not tab.overflows_horizontally(css("html"))
  }
}

test "fixed effects fit a phone too" {
  tab = open_with("trips ~ price + tenure | city^treated + week^post", models.three_weeks)
  tab.resize(360, 740)
  tab.click("Check every row of tenure")
  for section in ["Coefficients", "Equations by group", "Design matrix"] {
    tab.click(css("[role=tab]", text: section))
    expect not tab.overflows_horizontally(css("html"))
  }
}

test "random use never breaks the page" {
  set_time_limit(120s)
  open_tab("/").run_random_steps(60)
}

test "Tab leaves every text field, or else the page says what does" {
  tab = open_with("y ~ zone", "")
  expect tab.count(css("textarea, input:not([type=file])")) == 3
  for field in ["Model formula", "Levels of zone", "Sample rows"] {
    tab.press_in(field, "tab")
    expect tab.is_focused(field) == tab.screen().contains("press Escape and then Tab")
  }
}
