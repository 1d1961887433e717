import test_tabs { css, open_tab }
import ./helpers { enter, open_with }
import ../model/helpers as models

with test_tabs

test "the matrix has every column's values, and follows the baseline" {
  tab = open_tab("/")
  tab.click(css("[role=tab]", text: "Design matrix"))
  expect tab.texts(css(".matrix td"))[32..40] == ["6", "1", "10", "1", "0", "7", "10", "0"]
  expect tab.texts(css("td.made")).join(" ") == "0 0 0 0 0 0 0 0 12.5 12.5 12.5"
  expect tab.texts(css("td.maker")).join(" ") == "0 0 0 0 0 0 0 0 1 1 1"
  tab.click("Make Boston the baseline of city")
  expect tab.texts(css(".matrix th"))[3..5] == ["city[Austin]", "city[Chicago]"]
  expect tab.texts(css(".matrix td"))[..8] == ["2", "1", "8.5", "1", "0", "8", "8.5", "0"]
}

test "the matrix keeps up as columns and rows go away" {
  tab = open_tab("/")
  tab.click(css("[role=tab]", text: "Design matrix"))
  tab.type("Model formula", "log(price)")
  enter(tab, "Sample rows", "price\n10")
  expect tab.texts(css(".matrix td")) == ["2", "1", "≈2.303"]
  tab.click("Clear")
  expect tab.is_visible("The matrix needs sample rows that have a value for every variable.")
}

test "the matrix can be downloaded" {
  tab = open_with("y ~ a * b", "a,b\n-1.5,no\n2,yes")
  tab.click(css("[role=tab]", text: "Design matrix"))
  tab.click("Download CSV")
  rows = csv.rows(tab.downloads()[0].text(), ',').map(row => row.join(" "))
  expect rows == ["(Intercept) a b[yes] a:b[yes]", "1 -1.5 0 0", "1 2 1 2"]
}

test "a long sample is in pages, and a shorter one doesn't leave the table past its end" {
  tab = open_with("y ~ a", "a" + List.filled_by(26, n => "\n{n * 10}").join(""))
  tab.click(css("[role=tab]", text: "Design matrix"))
  tab.click("Next page")
  expect tab.texts(css(".matrix td")) == ["27", "1", "250"]
  enter(tab, "Sample rows", "a\n7")
  expect tab.texts(css(".matrix td")) == ["2", "1", "7"]
}

test "a near miss isn't shaded as redundant" {
  tab = open_with("y ~ 0 + fare + total", "fare,total\n10,20\n15,30.01")
  tab.click(css("[role=tab]", text: "Design matrix"))
  expect tab.texts(css("td.almost-made")) == ["20", "30.01"]
  expect tab.count(css("td.made, td.maker")) == 0
}

test "a column with too few rows isn't shaded as redundant, or as close" {
  tab = open_with("y ~ a + b", "a,b\n1,7\n2,4")
  tab.click(css("[role=tab]", text: "Design matrix"))
  expect tab.texts(css("td.short-of-rows")) == ["7", "4"]
  expect tab.count(css("td.made, td.maker, td.almost-made")) == 0
  expect tab.screen().contains("Gray ones have too few rows.")
}

test "the matrix and its download have each row's groups, before the columns" {
  tab = open_with("trips ~ treated + price + fare | week + city", models.three_weeks)
  tab.click(css("[role=tab]", text: "Design matrix"))
  expect tab.texts(css(".matrix th"))
    == ["Line", "week group", "city group", "treated", "price", "fare"]
  expect tab.texts(css(".matrix td"))[24..30] == ["6", "2", "Boston", "1", "14", "30.5"]
  expect tab.texts(css("td.absorbed")).join(" ") == "0 0 0 1 1 1 0 0 0"
  expect tab.texts(css("td.maker"))[..4] == ["Austin", "8", "Austin", "9"]
  enter(tab, "Model formula", "trips ~ price | city^post")
  expect tab.texts(css(".matrix td"))[6..9] == ["4", "Austin, 1", "12"]
  tab.click("Download CSV")
  rows = csv.rows(tab.downloads()[0].text(), ',').map(row => row.join("/"))
  expect rows[..4] == ["city^post group/price", "Austin, 0/8", "Austin, 0/9", "Austin, 1/12"]
}
