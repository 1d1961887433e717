import random
import test_tabs { BrowserTab, becomes_true, css, wait }
import ./views/helpers { enter, open_with }

with test_tabs

// In each of the 500 rows but perhaps the last, km is twice miles.
fn largest_sample(zones: Int, last_km: Int) -> Text {
  rows = List.filled_by(499, n => "z{n % zones},{n * n % 101},{n * n % 101 * 2}")
  "zone,miles,km\n{rows.join("\n")}\nz0,1,{last_km}"
}

test "the largest model is checked on the largest sample" {
  set_time_limit(120s)
  tab = open_with("y ~ zone + miles + km", largest_sample(198, 2))
  expect tab.texts(css(".summary h2")) == ["200 columns from 4 terms"]
  expect becomes_true(10s, () => tab.is_visible("1 is redundant in the 500 sample rows."))
  expect tab.texts(css(".finding .equation")) == ["km = 2 × miles"]
}

fn cents(edit rng: random.Rng) -> Text { "{5 + rng.below(45)}.{rng.below(100).zero_pad(2)}" }

test "a model with many more columns than rows is checked without working out their weights" {
  set_time_limit(120s)
  var rng = random.new(1), rows = "y" + List.filled_by(19, n => ",p{n}").join("")
  for _ in 0..100 {
    rows.add("\n{List.filled_by(20, _ => cents(edit rng)).join(",")}")
  }

  tab = open_with("y ~ .^2", rows)
  expect becomes_true(10s, () => tab.texts(css(".outcome")) == ["91 have too few rows to tell."])
  names = tab.texts(css(".coefficient h3"))
  expect names.size == 191 and tab.texts(css(".coefficient.too_few_rows h3")) == names[100..]
}

test "an old verdict isn't shown while new rows are being checked" {
  set_time_limit(120s)
  tab = open_with("y ~ zone + miles + km", largest_sample(8, 2))
  expect becomes_true(10s, () => tab.count(css(".finding.redundant")) == 1)
  enter(tab, "Sample rows", largest_sample(8, 3))
  expect tab.is_visible("Checking the sample rows…") and tab.count(css(".redundant")) == 0
  tab.click("Make z3 the baseline of zone")
  expect becomes_true(10s, () => tab.is_visible("No exact duplicates in the 500 sample rows."))
}

// The fee is 2.5 in z1 and 1 in the seven other zones, so its combination depends on the baseline.
fn open_fees() -> BrowserTab {
  rows = List.filled_by(400, n => "z{n % 8},{if n % 8 == 1 { "2.5" } else { "1" }}")
  tab = open_with("y ~ zone + fee", "zone,fee\n{rows.join("\n")}")
  expect combinations_once_checked(tab) == ["fee = (Intercept) + 1.5 × zone[z1]"]
  tab
}

// The first expect shows that the sample is large enough to go to the worker.
fn combinations_once_checked(tab: BrowserTab) -> List<Text> {
  expect tab.is_visible("Checking the sample rows…") and tab.count(css(".equation")) == 0
  expect becomes_true(10s, () => tab.is_visible("1 is redundant in the 400 sample rows."))
  tab.texts(css(".finding .equation"))
}

fn fee_against_z1() -> Text {
  "fee = 2.5 × (Intercept)" + [0, 2, 3, 4, 5, 6, 7].map(n => " − 1.5 × zone[z{n}]").join("")
}

test "a large sample's combination follows a change of the baseline alone" {
  set_time_limit(120s)
  tab = open_fees()
  tab.click("Make z1 the baseline of zone")
  expect combinations_once_checked(tab) == [fee_against_z1()]
  tab.click("Check every row of fee")
  expect tab.texts(css(".finding td"))[..6] == [
    "2",
    "2.5 × 1 − 1.5 × 1{" − 1.5 × 0".repeat(6)}",
    "= 1",
    "3",
    "2.5 × 1{" − 1.5 × 0".repeat(7)}",
    "= 2.5",
  ]
}

test "of several baselines that are chosen while a check is under way, the last one counts" {
  set_time_limit(120s)
  tab = open_fees()
  tab.click("Make z5 the baseline of zone")

  // This is just before the check starts, and then just as it does.
  wait(each(199ms, 200ms))
  tab.click("Make z1 the baseline of zone")
  expect combinations_once_checked(tab) == [fee_against_z1()]
  wait(10s)
  expect tab.texts(css(".finding .equation")) == [fee_against_z1()]
}

test "250 drivers are one fixed effect, which is checked while typing goes on" {
  set_time_limit(120s)
  var rng = random.new(7), rows = "driver,week,age,price"
  for driver in 0..250 {
    (age, first) = (21 + rng.below(45), rng.below(25))
    for week in [first, (first + 1 + rng.below(24)) % 25] {
      rows.add("\n{driver},{week + 1},{age},{cents(edit rng)}")
    }
  }

  tab = open_with("trips ~ price + age | driver + week", rows)
  expect tab.is_visible("Checking the sample rows…")
  expect tab.texts(css(".coefficient h3")) == ["price", "age"]
  expect becomes_true(10s, () => tab.is_visible("1 is absorbed in the 500 sample rows."))
  expect tab.texts(css(".finding header")) == ["Absorbed age = driver effect"]
  expect tab.texts(css(".groups"))[0].starts_with("It has 250 groups, none with just one row.")
}

test "beside fixed effects too, columns with too few rows don't have their weights worked out" {
  set_time_limit(120s)
  var rng = random.new(1), rows = "city,week" + List.filled_by(19, n => ",p{n}").join("")
  for row in 0..100 {
    rows.add("\n{row / 10},{row % 10},{List.filled_by(19, _ => cents(edit rng)).join(",")}")
  }

  // The 20 groups use up 19 rows, which leaves 81 for the 190 columns.
  tab = open_with("y ~ .^2 | city + week", rows)
  expect becomes_true(10s, () => tab.texts(css(".outcome")) == ["109 have too few rows to tell."])
}

test "three quotients beside a fixed effect are checked while typing goes on" {
  set_time_limit(120s)
  rows = List.filled_by(500, n => {
    km = (F64(n) + 1.5).sqrt()
    "\n{["A", "B", "C"][n % 3]},{5 + n % 37},{n % 7},{km.to_fixed(if km < 10.0 { 14 } else { 13 })}"
  })

  tab = open_with(
    "y ~ I(fare/km) + I(tip/km) + I((fare+tip)/km) | city",
    "city,fare,tip,km{rows.join("")}",
  )
  expect tab.is_visible("Checking the sample rows…")
  expect becomes_true(10s, () => tab.is_visible("1 is redundant in the 500 sample rows."))
  expect tab.texts(css(".finding .equation")) == ["I((fare + tip)/km) = I(fare/km) + I(tip/km)"]
}

// A repeated row makes each spare column redundant, with weights as long as all its makers
// together.
test "a short sample of long numbers isn't checked on the spot, however they came to be long" {
  set_time_limit(120s)
  (columns, digits, shape) = each(
    (12, 15, "I(a / b)"),
    (12, 15, "a:b"),
    (12, 40, "a"),
    (6, 15, "I(a^9)"),
    (30, 3, "I(a / b)"),
  )
  var rng = random.new(3)
  lines = List.filled_by(columns * 2 / 3, _ => {
    values =
      List.filled_by(columns + 1, _ => List.filled_by(digits, _ => "{1 + rng.below(9)}").join(""))
    "\n{values.map(value => "1.{value}").join(",")}"
  })

  terms = List.filled_by(columns, at => shape.replace("a", "x{at}").replace("b", "x{at + 1}"))
  header = List.filled_by(columns + 1, at => "x{at}").join(",")
  tab = open_with("y ~ {terms.join(" + ")}", "{header}{lines.join("")}{lines[0]}")
  expect tab.texts(css(".outcome")) == ["Checking the sample rows…"]
}
