import test_tabs { css, open_tab }
import ./helpers { enter, open_with }
import ../model/helpers as models

with test_tabs

test "a redundant column comes with its combination, worked out on every row" {
  tab = open_tab("/")
  expect tab.texts(css(".finding .equation")) == ["price:city[Chicago] = 12.5 × city[Chicago]"]
  expect tab.texts(css(".coefficient.redundant h3")) == ["price:city[Chicago]"]
  expect tab.texts(css(".coefficient:has(.shared) h3")) == ["city[Chicago]"]
  tab.click("Check every row of price:city[Chicago]")
  cells = tab.texts(css(".finding td"))
  expect cells.size == 33
  expect cells[..3].join(" ") == "2 12.5 × 0 = 0" and cells[30..].join(" ") == "12 12.5 × 1 = 12.5"
}

test "the combination and its open check follow the baseline" {
  tab = open_tab("/")
  tab.click("Check every row of price:city[Chicago]")
  tab.click("Make Chicago the baseline of city")
  expect tab.texts(css(".finding .equation")) == [
    "price:city[Boston] = −12.5 × (Intercept) + price + 12.5 × city[Austin] + 12.5 × city[Boston] − price:city[Austin]",
  ]
  expect tab.texts(css(".finding td"))[12..15].join(" ")
    == "6 −12.5 × 1 + 10 + 12.5 × 0 + 12.5 × 1 − 0 = 10"
  enter(tab, "Model formula", "trips ~ price")
  expect tab.count(css(".finding")) == 0
}

test "a column that's off by a cent isn't called redundant" {
  tab = open_with("y ~ 0 + fare + total", "fare,total\n10,20\n12,24\n15,30.01")
  expect tab.texts(css(".finding .verdict")) == ["Near miss"]
  expect tab.texts(css(".finding .equation")) == ["total ≈ 2 × fare"]
  expect tab.texts(css(".outcome")) == ["No exact duplicates in the 3 sample rows."]
  expect tab.count(css(".shared")) == 0
}

test "a long list of findings is folded" {
  tab = open_with("y ~ .", "a,b,c,d,e\n1,2,3,4,5\n1,2,3,4,5")
  expect tab.count(css(".finding")) == 3
  tab.click("Show all 5")
  expect tab.texts(css(".finding .equation")).last() == "e = 5 × (Intercept)"
  expect tab.texts(css(".shortage"))
    == ["6 columns need at least 6 rows to be told apart, so more rows may clear some of these."]
  enter(tab, "Sample rows", "a\n1\n2")
  expect tab.count(css(".shortage")) == 0
}

test "the summary doesn't deny a duplicate that rounding keeps it from proving" {
  tab = open_with("y ~ log(price) * city", "price,city\n2,A\n3,A\n7,A\n5,B\n5,B")
  expect tab.texts(css(".outcome")) == ["1 is too close to call in the 5 sample rows."]
}

test "the summary only says that there are no exact duplicates where there are none" {
  set_time_limit(120s)
  tab = open_with("y ~ 1", "a,b\n2,3\n5,7\n4,11\n9,2\n6,6\n1,8")

  // By algebra, the third is a combination of the other two, whether or not it can be shown.
  for (first, second, third) in [
    ("a", "b", "I(a / 3 - b)"),
    ("log(a)", "log(b)", "log(a * b)"),
    ("log2(a)", "b", "log10(a)"),
    ("log1p(a)", "b", "log(a + 1)"),
    ("sqrt(a)", "b", "I((2 * a)^0.5)"),
    ("exp(a)", "b", "exp(a + 1)"),
    ("a", "b", "I(sqrt(a)^2 + b)"),
  ] {
    enter(tab, "Model formula", "y ~ {first} + {second}")
    expect tab.texts(css(".outcome")) == ["No exact duplicates in the 6 sample rows."]
    enter(tab, "Model formula", "y ~ {first} + {second} + {third}")
    verdict = if third == "I(a / 3 - b)" { "redundant" } else { "too close to call" }
    expect tab.texts(css(".outcome")) == ["1 is {verdict} in the 6 sample rows."]
  }
}

test "a column that needs as many columns as there are rows has too few rows, and no equation" {
  tab = open_with("y ~ a + b + c + d", "a,b,c,d\n1,2,5,3\n2,7,1,6\n4,3,2,12")
  expect tab.texts(css(".finding header")) == ["Redundant d = 3 × a", "Too few rows c"]
  expect tab.texts(css(".finding .reason"))[1]
    == "These rows can't separate it from earlier columns, though more rows might."
  expect tab.texts(css(".coefficient .verdict")) == ["Too few rows", "Redundant"]
  expect tab.texts(css(".coefficient .equation")) == ["d = 3 × a"]
  expect tab.texts(css(".outcome > *"))
    == ["1 is redundant in the 3 sample rows.", "1 has too few rows to tell."]
}

test "one more row can show that a column with too few rows is redundant" {
  rows = "city,fee\nAustin,1\nBoston,2.5\nChicago,4"
  tab = open_with("y ~ city + fee", rows)
  expect tab.texts(css(".outcome")) == ["1 has too few rows to tell."]
  expect tab.texts(css(".coefficient.too_few_rows h3")) == ["fee"]
  expect tab.count(css(".equation")) == 0
  enter(tab, "Sample rows", "{rows}\nAustin,1")
  expect tab.texts(css(".outcome")) == ["1 is redundant in the 4 sample rows."]
  expect tab.texts(css(".finding .equation"))
    == ["fee = (Intercept) + 1.5 × city[Boston] + 3 × city[Chicago]"]
}

test "an absorbed column is counted apart, and comes with the value of each row's group" {
  tab = open_with("trips ~ treated * post + price | city + week", models.three_weeks)
  expect tab.texts(css(".summary h2")) == ["4 columns from 4 terms, and 2 fixed effects"]
  expect tab.texts(css(".outcome")) == ["2 are absorbed in the 9 sample rows."]
  expect tab.texts(css(".finding header"))
    == ["Absorbed treated = city effect", "Absorbed post = week effect"]
  tab.click("Check every row of treated")
  expect tab.texts(css(".finding td:nth-child(2)"))
    == ["Austin] = 0", "Boston] = 1", "Chicago] = 0"].flat_map(end => List.filled(3, "city[{end}"))
}

test "a rounded column is counted as absorbed, and its groups' values are written exactly" {
  tab = open_with(
    "log(trips) ~ log(price) + log(population) + sqrt(fuel) | city + week",
    models.populations,
  )
  expect tab.texts(css(".outcome")) == ["2 are absorbed in the 9 sample rows."]
  expect tab.texts(css(".finding header"))
    == ["Absorbed log(population) = city effect", "Absorbed sqrt(fuel) = week effect"]
  tab.click("Check every row of log(population)")
  expect tab.texts(css(".finding td:nth-child(2)"))
    == [
      "city[Austin] = log(960000) ≈ 13.77",
      "city[Boston] = log(650000) ≈ 13.38",
      "city[Chicago] = log(2700000) ≈ 14.81",
    ].flat_map(text => List<Text>.filled(3, text))
  expect tab.texts(css(".finding td"))[32..].join(" | ")
    == "10 | city[Chicago] = log(2700000) ≈ 14.81 | log(2700000) | = log(2700000)"
}

test "a row that reaches its group's value from other numbers shows its own" {
  tab = open_with("trips ~ I(log(fare) - log(km)) | city", models.populations)
  tab.click("Check every row of I(log(fare) - log(km))")
  expect tab.texts(css(".finding td"))[4..8].join(" | ")
    == "3 | city[Austin] = log(3) − log(2) ≈ 0.4055 | log(3) − log(2) | = log(6) − log(4)"
}

test "an absorbed interaction with a rounded part follows the baseline" {
  tab = open_with("trips ~ log(population) * region | city", models.populations)
  for (baseline, other, austin, boston) in [
    ("North", "South", "log(960000) ≈ 13.77", "0"),
    ("South", "North", "0", "log(650000) ≈ 13.38"),
  ] {
    tab.click("Make {baseline} the baseline of region")
    expect tab.texts(css(".finding header"))
      == ["log(population)", "region[{other}]", "log(population):region[{other}]"].map(
        name => "Absorbed {name} = city effect"
      )
    if baseline == "North" {
      tab.click("Check every row of log(population):region[South]")
    }

    expect tab.texts(css(".finding td:nth-child(2)"))[2..4]
      == ["city[Austin] = {austin}", "city[Boston] = {boston}"]
  }
}

test "a redundant column's check adds its groups' values to its columns" {
  tab = open_with("trips ~ tenure + price + fare | city + week", models.three_weeks)
  expect tab.texts(css(".outcome > *"))
    == ["1 is absorbed in the 9 sample rows.", "1 is redundant in the 9 sample rows."]
  expect tab.texts(css(".finding .equation"))
    == ["fare = 2 × price + city effect", "tenure = city effect + week effect"]
  expect tab.texts(css(".finding .reason"))[1].contains("absorbed by city and week together")
  tab.click("Check every row of fare")
  expect tab.texts(css(".finding td")).chunks(12).map(cells => cells[..4].join(" | ")) == [
    "2 | city[Austin] = 1 | 2 × 8 + 1 | = 17",
    "5 | city[Boston] = 2.5 | 2 × 10 + 2.5 | = 22.5",
    "8 | city[Chicago] = 4 | 2 × 7 + 4 | = 18",
  ]
  enter(tab, "Sample rows", models.three_weeks.replace(",13,22", ",13.000000001,22"))
  expect tab.texts(css(".finding header"))[1]
    == "Too close to call tenure ≈ city effect + week effect"
  expect tab.count(css(".absorbed")) == 0
}

test "a hole in a fixed effect stops the check, and without rows nothing is absorbed" {
  rows = models.three_weeks.replace("Austin,3", "Austin,NA")
  tab = open_with("trips ~ treated * post + price | city + week", rows)
  expect tab.is_visible("Not checked: line 4 has no usable value for week.")
  tab.click("Remove 1 incomplete row")
  expect tab.is_visible("2 are absorbed in the 8 sample rows.")
  tab.click("Clear")
  expect tab.texts(css(".summary h2")) == ["4 columns from 4 terms, and 2 fixed effects"]
  expect tab.texts(css(".coefficient h3"))
    == ["treated[yes]", "post[yes]", "price", "treated[yes]:post[yes]"]
  expect tab.count(css(".absorbed")) == 0
  expect tab.is_visible("The page needs rows to tell which columns the fixed effects absorb.")
}

test "a group of two fields is named with its fixed effect in a check, and without in the matrix" {
  rows = """
    city,shift,pop,fee,price,fare
    A,am,100,1,8,17
    A,am,100,1,9,19
    A,pm,100,2,12,26
    A,pm,100,2,7,16
    B,am,300,4,10,24
    B,am,300,4,13,30
    """

  tab = open_with("y ~ log(pop) + fee + price + fare | city + city^shift", rows)
  expect tab.texts(css(".finding .equation"))
    == ["fare = 2 × price + city^shift effect", "log(pop) = city effect", "fee = city^shift effect"]
  tab.click("Check every row of fare")
  expect tab.texts(css(".finding td"))[8..12]
    == ["4", "city^shift[A, pm] = 2", "2 × 12 + 2", "= 26"]
  tab.click(css("[role=tab]", text: "Design matrix"))
  expect tab.texts(css(".matrix th"))[..3] == ["Line", "city group", "city^shift group"]
  expect tab.texts(css(".matrix td"))[14..17] == ["4", "A", "A, pm"]
}
