import test_tabs { css, open_tab }

with test_tabs

test "each sketch is labeled with its own comparison, and follows the baseline" {
  tab = open_tab("/")
  tab.click("Make Chicago the baseline of city")
  labels =
    List.filled_by(7, card => tab.texts(css(".coefficient:nth-child({card + 1}) text")).join(" | "))
  expect labels == [
    "β",
    "β | price | one more",
    "β | Chicago | Austin",
    "β | Chicago | Boston",
    "β | hour | one more",
    "Chicago | Austin | β | price | one more",
    "Chicago | Boston | β | price | one more",
  ]
}
