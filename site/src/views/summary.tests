import test_tabs { css }
import ./helpers { enter, open_with }

with test_tabs

const holes = "trips,city,fee\n10,A,5\nNone,NA,NA\nNone,A,NA\nNone,B,7\n12,A,5\n9,B,7\n11,B,7"

test "a row's hole is blamed on a fixed effect, then on a column, and then on the outcome" {
  tab = open_with("trips ~ fee | city", holes)
  expect tab.is_visible("Not checked: line 3 has no usable value for city.")
  shorter = holes.replace("None,NA,NA\n", "")
  enter(tab, "Sample rows", shorter)
  expect tab.is_visible("Not checked: line 3 has no usable value for fee.")
  enter(tab, "Sample rows", shorter.replace("None,A,NA\n", ""))
  expect tab.is_visible(
    "Not checked: line 3 has no usable value for trips, as “None” isn't a number."
  )
}

test "one click removes every kind of hole" {
  tab = open_with("trips ~ fee | city", holes)
  tab.click("Remove 3 incomplete rows")
  expect tab.texts(css(".outcome")) == ["1 is absorbed in the 4 sample rows."]
  expect tab.texts(css(".finding .equation")) == ["fee = city effect"]
}

test "a mark between thousands stops the check before any hole does" {
  tab = open_with("trips ~ fee | city", holes.replace("11,B,7", `11,B,"1,200"`))
  expect tab.texts(css(".outcome"))
    == ["Not checked: line 8 has 1,200 for fee. Leave out any marks between thousands."]
}

test "a word in the outcome can be compared by == or !=, but not worked with as a number" {
  set_time_limit(120s)
  tab = open_with("y ~ 1", "trips,city,fee\n10,A,5\n12,A,5\n9,B,7\n11,B,7\nNone,B,8")
  for outcome in ["I(trips == 10)", "I(trips != 10)"] {
    enter(tab, "Model formula", "{outcome} ~ fee | city")
    expect tab.texts(css(".outcome")) == ["No exact duplicates in the 5 sample rows."]
  }

  for outcome in ["I(trips > 10)", "I(trips/fee)"] {
    enter(tab, "Model formula", "{outcome} ~ fee | city")
    expect tab.is_visible(
      "Not checked: line 6 has no usable value for {outcome}, as “None” isn't a number."
    )
  }
}

test "beside a redundant column, one that's too close to call is listed but not counted" {
  tab = open_with("y ~ log(a) + a + I(2*a)", "a\n2\n3\n2\n3")
  expect tab.texts(css(".outcome")) == ["1 is redundant in the 4 sample rows."]
  expect tab.texts(css(".finding header"))
    == ["Redundant I(2 * a) = 2 × a", "Too close to call a ≈ 0.2905 × (Intercept) + 2.466 × log(a)"]
}
