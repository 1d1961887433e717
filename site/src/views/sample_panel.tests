import test_tabs { css, open_tab }
import ./helpers { enter, open_with }

with test_tabs

test "the sample supplies the levels, and one changed cell ends a redundancy" {
  tab = open_tab("/")
  expect tab.texts(css(".summary h2")) == ["7 columns from 5 terms"]
  expect tab.texts(css(".levels button")) == ["Austin", "Boston", "Chicago"]
  expect tab.texts(css(".outcome")) == ["1 is redundant in the 11 sample rows."]
  enter(tab, "Sample rows", tab.value("Sample rows").replace("655,12.5", "655,15"))
  expect tab.texts(css(".outcome")) == ["No exact duplicates in the 11 sample rows."]
}

test "clearing the rows can be undone" {
  tab = open_tab("/")
  tab.click("Clear")
  expect tab.texts(css(".outcome")) == ["Add sample rows to check for redundant columns."]
  tab.click("Undo")
  expect tab.texts(css(".outcome")) == ["1 is redundant in the 11 sample rows."]
}

test "nothing is called redundant while a row can't be read, or a field is missing" {
  tab = open_tab("/")
  tab.type("Model formula", "y ~ a + b")
  expect tab.texts(css(".outcome")) == ["Not checked: the sample has no a or b."]
  tab.type("Sample rows", "a,b\n1,1\n2,2\n3")
  expect tab.is_visible("Line 4: It has 1 value, but the header has 2.")
  expect tab.texts(css(".outcome")) == ["Mend the sample rows to check for redundant columns."]
}

test "incomplete rows stop the check until they're removed" {
  tab = open_tab("/")
  tab.type("Model formula", "y ~ a + b")
  tab.type("Sample rows", "a,b\n1,1\n5,NA\n2,2\n,7\n4,4")
  expect tab.is_visible("Not checked: line 3 has no usable value for b.")
  tab.click("Remove 2 incomplete rows")
  expect tab.value("Sample rows") == "a,b\n1,1\n2,2\n4,4"
  expect tab.texts(css(".outcome")) == ["1 is redundant in the 3 sample rows."]
}

test "a typo that turns numbers into a category is pointed out" {
  tab = open_tab("/")
  tab.type("Model formula", "y ~ a")
  tab.type("Sample rows", "a\n10\n2o\n30")
  expect tab.texts(css(".remark")) == ["It's a category because “2o” isn't a number."]
}

test "a file replaces the rows, unless it isn't text" {
  tab = open_tab("/")
  tab.add_file("rides.csv", "text/csv", "a,b\r\n1,2\r\n".bytes)
  tab.add_file("rides.xlsx", "application/zip", [0xff, 0xfe, 0x80])
  tab.drop_files(css(".sample"), ["rides.csv"])
  expect tab.value("Sample rows") == "a,b\n1,2"
  tab.drop_files(css(".sample"), ["rides.xlsx"])
  expect tab.is_visible("That file isn't UTF-8 text. Save it as CSV, or paste its rows.")
  expect tab.value("Sample rows") == "a,b\n1,2"
}

test "rows that were pasted after Clear aren't lost to its Undo" {
  tab = open_tab("/")
  tab.click("Clear")
  enter(tab, "Sample rows", "a\n7\n8")
  tab.click("Undo")
  expect tab.value("Sample rows").starts_with("trips,price") and tab.is_visible("Undo")
  tab.click("Undo")
  expect tab.value("Sample rows") == "a\n7\n8"
}

test "a row with no outcome stops the check, since a fit would drop it" {
  (outcome, last) = each(("trips", "NA"), ("log(trips)", "0"))
  rows = "trips,price,surge\n410,8,0\n380,9,0\n350,11,0\n300,12,0\n{last},14,1"
  tab = open_with("{outcome} ~ price + surge", rows)
  expect tab.is_visible("Not checked: line 6 has no usable value for {outcome}.")
  tab.click("Remove 1 incomplete row")
  expect tab.texts(css(".outcome")) == ["1 is redundant in the 4 sample rows."]
  expect tab.texts(css(".finding .equation")) == ["surge = 0"]
}

test "an outcome that the sample lacks, or leaves blank, isn't needed" {
  rows = each(
    "price,surge\n8,0\n9,0\n11,0\n12,0\n14,1",
    "trips,price,surge\n,8,0\n,9,0\n,11,0\n,12,0\n,14,1",
  )
  tab = open_with("trips ~ price + surge", rows)
  expect tab.texts(css(".outcome")) == ["No exact duplicates in the 5 sample rows."]
}

test "a mark between thousands stops the check, if the formula takes its field for a number" {
  set_time_limit(120s)
  tab = open_with("trips ~ riders + hour", "riders,hour\n900,8\n\"1,200\",3\n800,17\n900,4\n800,22")
  expect tab.texts(css(".outcome"))
    == ["Not checked: line 3 has 1,200 for riders. Leave out any marks between thousands."]
  expect tab.texts(css(".coefficient h3")) == ["(Intercept)", "riders", "hour"]
  expect tab.count(css(".remark")) == 0 and not tab.screen().contains("800 to 900")
  for formula in ["trips ~ hour", "trips ~ factor(riders) + hour"] {
    enter(tab, "Model formula", formula)
    expect tab.texts(css(".outcome")) == ["No exact duplicates in the 5 sample rows."]
  }

  enter(tab, "Model formula", "trips ~ riders + hour")
  tab.click("Category: riders")
  expect tab.texts(css(".levels button")) == ["1,200", "800", "900"]
  expect tab.texts(css(".outcome")) == ["No exact duplicates in the 5 sample rows."]
  expect tab.count(css(".remark")) == 0
}

test "while the rows have the focus, the page says how to leave them, and that works" {
  hint = "To leave the rows, press Escape and then Tab."
  tab = open_tab("/")
  expect not tab.is_visible(hint)

  // The hint is there beside a problem too.
  rows = each("a,b\n1,2", "a,b\n1")
  enter(tab, "Sample rows", rows)
  expect tab.is_focused("Sample rows") and tab.is_visible(hint)
  tab.press("escape")
  tab.press("tab")
  expect not tab.is_focused("Sample rows") and not tab.is_visible(hint)
  expect tab.value("Sample rows") == rows
}

const fees = "trips,city,fee\n10,A,5\n12,A,5\n9,B,7\n11,B,7"

test "a row whose outcome isn't a number stops the check, and doesn't hide an absorbed column" {
  set_time_limit(120s)
  tab = open_with("trips ~ fee | city", "")
  for last in ["null", "n/a", "None", "#DIV/0!", "Inf", "-"] {
    enter(tab, "Sample rows", "{fees}\n{last},B,8")
    aside = if last is "null" | "n/a" { "" } else { ", as “{last}” isn't a number" }
    expect tab.is_visible("Not checked: line 6 has no usable value for trips{aside}.")
    tab.click("Remove 1 incomplete row")
    expect tab.texts(css(".outcome")) == ["1 is absorbed in the 4 sample rows."]
    expect tab.texts(css(".finding .equation")) == ["fee = city effect"]
  }
}

test "an outcome may be all text, or be made a category, but null is missing even there" {
  set_time_limit(120s)
  tab = open_with("factor(trips) ~ fee | city", "{fees}\nNone,B,8")
  expect tab.texts(css(".outcome")) == ["No exact duplicates in the 5 sample rows."]

  answers = "trips,city,fee\nyes,A,5\nno,A,5\nno,B,7\nyes,B,7"
  enter(tab, "Model formula", "trips ~ fee | city")
  enter(tab, "Sample rows", "{answers}\nnull,B,8")
  expect tab.is_visible("Not checked: line 6 has no usable value for trips.")
  enter(tab, "Sample rows", "{answers}\nyes,B,8")
  expect tab.texts(css(".outcome")) == ["No exact duplicates in the 5 sample rows."]
}

test "None is a level, and n/a is missing" {
  tab = open_with("y ~ promo", "promo\nNone\nSpring\nNone\nn/a")
  expect tab.texts(css(".levels button")) == ["None", "Spring"]
  expect tab.is_visible("Not checked: line 5 has no usable value for promo.")
}

fn distances(first: Str, extras: [Str]) -> Text {
  rows = ["{first},120000", "950,95000", `"2,400",240000`, "700,70000"]
  "meters,cm,ip" + List.filled_by(4, at => "\n{rows[at]},{extras[at]}").join("")
}

test "an address or a list in another field doesn't make 1,200 a decimal, or 8.125 a doubt" {
  set_time_limit(120s)
  extras =
    each(["172.217.164.110", "10.0.0.1", "10.0.0.2", "10.0.0.3"], [`"6,7"`, `"1,2,3"`, "5", "5"])

  tab = open_with("y ~ meters + cm", distances(`"1,200"`, extras))
  expect tab.texts(css(".outcome"))
    == ["Not checked: line 2 has 1,200 for meters. Leave out any marks between thousands."]
  enter(tab, "Sample rows", distances("8.125", extras).replace(`"2,400"`, "2400"))
  expect tab.texts(css(".outcome")) == ["No exact duplicates in the 4 sample rows."]
}

test "a printed table's labels have to line up or count the rows" {
  printed = """
    trips  price  fee
    7    412    8.5    5
    3    365   11.0    5
    2    448    9.0    5
    """

  tab = open_with("trips ~ price + fee", printed)
  expect tab.texts(css(".finding .equation")) == ["fee = 5 × (Intercept)"]
  enter(tab, "Sample rows", "trips price fee\n7 412 8.5 5\n3 365 11.0 5\n2 448 9.0 5")
  expect tab.has_text(css(".problem"), "Line 2: It has 4 values, but the header has 3.")
  enter(tab, "Sample rows", "trips price fee\n0 412 8.5 5\n1 365 11.0 5\n2 448 9.0 5")
  expect tab.texts(css(".finding .equation")) == ["fee = 5 × (Intercept)"]
}
