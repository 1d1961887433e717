import test_tabs { css, open_tab }
import ./helpers { enter, open_with }
import ../sample/sample

with test_tabs

test "a guess can be corrected, and the correction outlasts an edit of the formula" {
  tab = open_tab("/")
  tab.type("Model formula", "y ~ shift")
  expect tab.texts(css(".remark")) == ["A guess, since no sample row has it."]
  tab.click("Category: shift")
  expect tab.texts(css(".remark")) == ["These levels are stand-ins."]
  tab.click("Make B the baseline of shift")
  tab.type("Model formula", "y ~ rain + shift")
  expect tab.texts(css(".coefficient h3")) == ["(Intercept)", "rain", "shift[A]", "shift[C]"]
}

test "a baseline that's no longer a level gives way to the first" {
  tab = open_tab("/")
  tab.type("Model formula", "y ~ zone")
  tab.click("Make C the baseline of zone")
  tab.type("Levels of zone", "East, West")
  expect tab.texts(css(".baseline")) == ["East", "East"]
  expect tab.attribute("Make East the baseline of zone", "aria-pressed") == "true"
}

test "many levels are offered in a list" {
  tab = open_tab("/")
  tab.type("Model formula", "y ~ zone")
  tab.type("Levels of zone", "a,b,c,d,e,f,g,h,i")
  tab.type("Baseline of zone", "h")
  expect tab.texts(css(".baseline")).join("") == "h".repeat(9)
}

test "the panel says when no level is left out" {
  tab = open_tab("/")
  tab.type("Model formula", "y ~ 0 + zone")
  expect tab.has_text(css(".remark"), "Every level has its own column")
}

test "there's a way back from making a category of too many numbers" {
  tab = open_with("y ~ km", "km" + List.filled_by(220, n => "\n{n}").join(""))
  tab.click("Category: km")
  expect tab.has_text(css(".complaint"), "km takes this past 200 columns")
  tab.click("Reset the variables")
  expect tab.texts(css(".summary h2")) == ["2 columns from 2 terms"]
}

test "levels that were typed aren't lost to a reset" {
  tab = open_with("y ~ zone", "")
  enter(tab, "Levels of zone", "a,b,c,d,e,f,g,h")
  enter(tab, "Model formula", "y ~ zone * city * state * region")
  tab.click("Reset the variables")
  expect tab.value("Levels of zone") == "" and tab.is_visible("Undo")
  tab.click("Undo")
  enter(tab, "Model formula", "y ~ zone")
  expect tab.value("Levels of zone") == "a,b,c,d,e,f,g,h"
}

test "a price with a currency sign is a number, unless the signs differ" {
  rows = "price,cents\n$8.50,850\n$9.00,900\n-$1.25,-125\n$12.00,1200"
  tab = open_with("trips ~ price + cents", rows)
  expect tab.texts(css(".coefficient h3")) == ["(Intercept)", "price", "cents"]
  expect tab.texts(css(".finding .equation")) == ["cents = 100 × price"]
  expect tab.texts(css(".remark")) == ["The $ is left off, so $8.50 is read as 8.5."]
  enter(tab, "Sample rows", rows.replace("$9.00", "€9.00"))
  expect tab.count(css("[aria-label=price] .levels button")) == 4
  expect tab.texts(css(".remark"))
    == ["It's a category because “$8.50” and “€9.00” aren't in the same unit."]
}

test "a percentage is the number before its sign" {
  tab = open_with("y ~ share + part", "share,part\n12%,0.12\n9%,0.09\n11.5%,0.115\n20%,0.2")
  expect tab.texts(css(".finding .equation")) == ["part = 0.01 × share"]
  expect tab.texts(css(".remark")) == ["The % is left off, so 12% is read as 12."]
}

test "a decimal comma is read between tabs" {
  tab = open_with("y ~ price + twice", "price\ttwice\n8,5\t17\n9\t18\n11,25\t22,5\n12\t24")
  expect tab.texts(css(".finding .equation")) == ["twice = 2 × price"]
}

test "a card says why its amounts weren't read as numbers" {
  set_time_limit(120s)
  tab = open_with("y ~ a", "")
  for (first, second, blamed) in [
    ("$8", "9", "$8"),
    ("8%", "£9", "£9"),
    ("$8", "free", "free"),
    ("8 €", "9 €", "8 €"),
    ("¥8", "¥9", "¥8"),
    ("R$ 8", "R$ 9", "R$ 8"),
    ("8 USD", "9 USD", "8 USD"),
    ("($8)", "($9)", "($8)"),
    ("-$-8", "$9", "-$-8"),
    ("$8%", "$9%", "$8%"),
    ("1 200", "1 300", "1 200"),
    ("8,5", "9.5", "8,5"),
  ] {
    enter(tab, "Sample rows", "id\ta\n1\t{first}\n2\t{second}")
    remarks = tab.texts(css(".remark"))
    expect remarks is [only] and only.starts_with("It's a category") and only.contains("“{blamed}”")
  }
}

test "a card for a calculation says how each of its fields was read" {
  tab = open_with(
    "y ~ I(a * b + a) + I(c) + log(d)",
    "a\tb\tc\td\n$-2\t5%\t1,200\t$1\n$3\t6%\t7\t2",
  )
  expect tab.texts(css(".remark")) == [
    "The $ is left off, so $-2 is read as -2.",
    "The % is left off, so 5% is read as 5.",
    "d isn't a number because “$1” and “2” aren't in the same unit.",
  ]
}

test "a card says so if its 1.200 is only a decimal because of the sample's other values" {
  set_time_limit(120s)
  rows = "meters;cm;app\n1.200;120000;4.12\n950;95000;4.12\n2.400;240000;4.13\n700;70000;4.13"
  tab = open_with("y ~ meters + cm", rows)
  said = "1.200 is read as 1.2, because the sample seems to have decimal points."
  expect tab.texts(css(".remark")) == [said]
  expect tab.texts(css("[aria-label=meters] .remark")) == [said]
  enter(tab, "Model formula", "y ~ log(meters) + I(cm / meters) + factor(meters) + app")
  expect tab.texts(css(".remark")) == [said, said, said]
  enter(tab, "Model formula", "y ~ cm | app^meters")
  expect tab.texts(css(".fixed-effect .remark")) == [said]

  enter(tab, "Model formula", "y ~ km + price")
  enter(tab, "Sample rows", "km\tprice\n7\t9\n1,200\t8,5\n3\t4")
  expect tab.texts(css(".remark"))
    == ["1,200 is read as 1.2, because the sample seems to have decimal commas."]

  // Here the comma is the usual mark.
  enter(tab, "Sample rows", "km;price\n7;9\n1,200;8,5\n3;4")
  expect tab.count(css(".remark")) == 0
}

test "whatever looks like thousands to its separator is never read as a decimal without a word" {
  set_time_limit(120s)
  (separator, thousands) = each((",", ","), ("\t", ","), (";", "."))
  tab = open_with("y ~ a", "")
  for (before, after) in [("", ""), ("-$", ""), ("", "%")] {
    value = "{before}1{thousands}200{after}"
    for other in ["7", "8,5", "8.5", "1.200.000", "1,200,000"] {
      rows = "a{separator}b\n{before}3{after}{separator}4\n\"{value}\"{separator}\"{other}\""
      enter(tab, "Sample rows", rows)
      is_decimal = (sample.read(rows).rows[1].cells[0].number is not none) catch _ { false }
      expect tab.texts(css(".remark")).any(text => text.starts_with("{value} is read as"))
        == is_decimal
    }
  }
}

test "a word among decimal commas takes the blame, and a level that's text isn't said to be 1.2" {
  tab = open_with("y ~ a", "a\tb\n8,5\t1\n1,200\t{each("2", "2,5")}\nfree\t3")
  expect tab.texts(css(".remark")) == ["It's a category because “free” isn't a number."]
}

test "a card only blames words that are outnumbered, but in an outcome each one is a hole" {
  rows = "a\n1\n2\nred\nblue"
  tab = open_with("y ~ a", rows)
  expect tab.count(css(".levels button")) == 4 and tab.count(css(".remark")) == 0
  enter(tab, "Sample rows", rows.replace("red", "3"))
  expect tab.texts(css(".remark")) == ["It's a category because “blue” isn't a number."]
  enter(tab, "Sample rows", rows)
  enter(tab, "Model formula", "a ~ 1")
  expect tab.is_visible("Not checked: line 4 has no usable value for a, as “red” isn't a number.")
  expect tab.is_visible("Remove 2 incomplete rows")
}

test "a variable's card tells of a sign and of a guessed mark, and a fixed effect's of the mark" {
  rows = "price;app;zone\n€1.200;4.12;€1.200\n€3;4.13;€1.200\n€5;4.12;€2\n€4;4.13;€2"
  tab = open_with("y ~ price | zone", rows)
  guess = "€1.200 is read as 1.2, because the sample seems to have decimal points."
  expect tab.texts(css("[aria-label=price] .remark"))
    == ["The € is left off, so €1.200 is read as 1.2.", guess]
  expect tab.texts(css(".fixed-effect .remark")) == [guess]
}
