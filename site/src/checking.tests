import test_tabs { becomes_true, css }
import ./views/helpers { enter, open_with }

with test_tabs

// In each of the 500 rows but perhaps the last, km is twice miles.
fn largest_sample(zones: Int, last_km: Int) -> Text {
  rows = List.filled_by(499, n => "z{n % zones},{n * n % 101},{n * n % 101 * 2}")
  "zone,miles,km\n{rows.join("\n")}\nz0,1,{last_km}"
}

test "the largest model is checked on the largest sample" {
  set_time_limit(120s)
  tab = open_with("y ~ zone + miles + km", largest_sample(198, 2))
  expect tab.texts(css(".summary h2")) == ["200 columns from 4 terms"]
  expect becomes_true(10s, () => tab.is_visible("1 is redundant in the 500 sample rows."))
  expect tab.texts(css(".finding .equation")) == ["km = 2 × miles"]
}

test "an old verdict isn't shown while new rows are being checked" {
  set_time_limit(120s)
  tab = open_with("y ~ zone + miles + km", largest_sample(8, 2))
  expect becomes_true(10s, () => tab.count(css(".finding.redundant")) == 1)
  enter(tab, "Sample rows", largest_sample(8, 3))
  expect tab.is_visible("Checking the sample rows…") and tab.count(css(".redundant")) == 0
  tab.click("Make z3 the baseline of zone")
  expect becomes_true(10s, () => tab.is_visible("No exact duplicates in the 500 sample rows."))
}
