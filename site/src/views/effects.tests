import test_tabs { css }
import ./helpers { enter, open_with }
import ../model/helpers as models

with test_tabs

const lone_rows = "A row that's alone in its group tells nothing about any coefficient."

test "each fixed effect has one card, and an absorbed column has a reason in place of a meaning" {
  tab = open_with("trips ~ treated * post + price | city + week", models.three_weeks)
  expect tab.texts(css(".fixed-effect h3")) == ["city effect", "week effect"]
  expect tab.texts(css(".allowance"))[0]
    .starts_with("Each city gets its own starting point for trips.")
  expect tab.texts(css(".absorbs")) == ["It helps absorb treated.", "It helps absorb post."]
  expect tab.texts(css(".groups"))
    == List.filled(2, "It has 3 groups, none with just one row. {lone_rows}")
  expect tab.texts(css(".coefficient h3")) == ["treated", "post", "price", "treated:post"]
  net = "This is net of the city and week fixed effects."
  expect tab.texts(css(".meaning")) == [
    "It can't be estimated, because it's absorbed by city: it never varies within a group.",
    "It can't be estimated, because it's absorbed by week: it never varies within a group.",
    "How much higher expected trips is for each extra unit of price, holding treated and post fixed. {net}",
    "How much higher the slope of trips on treated is for each extra unit of post, holding price fixed. {net}",
  ]
  expect tab.count(css(".sketch")) == 2 and tab.count(css(".absorbed .sketch")) == 0
  expect tab.texts(css(".variable header code")) == ["treated", "post", "price"]
  enter(tab, "Model formula", "trips ~ treated + tenure | city + week")
  expect tab.texts(css(".absorbs"))
    == ["It helps absorb treated and tenure.", "It helps absorb tenure."]
}

test "a rounded column that's absorbed has the same cards and shade as any other" {
  tab = open_with(
    "log(trips) ~ log(price) + log(population) + sqrt(fuel) | city + week",
    models.populations,
  )
  expect tab.texts(css(".absorbs"))
    == ["It helps absorb log(population).", "It helps absorb sqrt(fuel)."]
  expect tab.texts(css(".coefficient.flagged h3")) == ["log(population)", "sqrt(fuel)"]
  expect tab.texts(css(".absorbed .meaning")) == ["city", "week"].map(
    name => "It can't be estimated, because it's absorbed by {name}: it never varies within a group."
  )
  expect tab.count(css(".sketch")) == 1 and tab.count(css(".shared")) == 0
  tab.click(css("[role=tab]", text: "Design matrix"))
  expect tab.texts(css("td.absorbed"))[..2] == ["≈13.77", "≈1.761"]
}

test "a baseline applies before the bar, and what's absorbed follows it" {
  tab = open_with("trips ~ {each("", "0 + ")}price * city | city", models.three_weeks)
  for (baseline, other) in [("Austin", "Boston"), ("Boston", "Austin")] {
    tab.click("Make {baseline} the baseline of city")
    expect tab.count(css(".coefficient")) == 5
    expect tab.texts(css(".coefficient.absorbed h3")) == ["city[{other}]", "city[Chicago]"]
    expect tab.texts(css(".absorbs")) == ["It helps absorb city[{other}] and city[Chicago]."]
    expect tab.texts(css(".meaning"))[0]
      == "How much higher expected trips is for each extra unit of price, where city is {baseline}. "
        + "This is net of the city fixed effect."
  }
}

test "groups with just one row are counted, and leave too few rows" {
  tab = open_with(
    "trips ~ treated + price | city^week + week:city + factor(city)",
    models.three_weeks,
  )
  expect tab.texts(css(".fixed-effect h3")) == ["city^week effect", "city effect"]
  expect tab.texts(css(".allowance"))[0].starts_with("Each combination of city and week gets")
  expect tab.texts(css(".groups"))[0] == "It has 9 groups, 9 with just one row. {lone_rows}"
  expect tab.texts(css(".absorbs"))
    == ["It isn't needed to absorb any column.", "It helps absorb treated."]
  expect tab.texts(css(".finding header"))
    == ["Absorbed treated = city effect", "Too few rows price"]
  enter(tab, "Sample rows", "{models.three_weeks}\nAustin,1,0,0,7,1,15")
  expect tab.texts(css(".groups"))[0] == "It has 9 groups, 8 with just one row. {lone_rows}"
}

test "a field is left out of a dot, but may be on both sides of the bar" {
  tab = open_with("trips ~ . | city + week", models.three_weeks)
  expect tab.texts(css(".coefficient h3")) == ["treated", "post", "price", "tenure", "fare"]
  enter(tab, "Model formula", "trips ~ week + price | week")
  expect tab.texts(css(".coefficient h3")) == ["week", "price"]
  expect tab.texts(css(".coefficient.absorbed h3")) == ["week"]
  tab.click("Category: week")
  expect tab.texts(css(".coefficient.absorbed h3")) == ["week[2]", "week[3]"]
  expect tab.texts(css(".groups"))[0].starts_with("It has 3 groups")
}

test "a fixed effect alone has no coefficient to explain, and without rows no groups to count" {
  tab = open_with("trips ~ 1 | city", models.three_weeks)
  expect tab.count(css(".fixed-effect")) == 1 and tab.count(css(".coefficient")) == 0
  expect tab.is_visible("There's no coefficient to explain. Add a variable before the |.")
  tab.click("Clear")
  expect tab.texts(css(".groups"))
    == ["The page needs sample rows that have it to count its groups."]
  expect tab.count(css(".absorbs")) == 0
}
