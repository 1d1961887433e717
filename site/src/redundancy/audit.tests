import big { Integer }
import random
import ./combination { Combination }
import ./helpers { audited, checked, rides }
import ../model/helpers as models { design_of, three_weeks }
import ../numbers/ratio { gcd }

test "a city with one price can't have a slope of its own" {
  verdicts = audited("price * city", rides).verdicts
  expect verdicts.map(verdict => verdict is :redundant(_))
    == [false, false, false, false, false, true]
}

test "there's no check without rows, or without a field that the model uses" {
  expect checked("price", "price,city") == :no_rows
  expect checked("price + log(hour) + hour + rain - rain", rides) == :missing_fields(["hour"])
}

test "a row with a hole stops the check, since it might be the one that breaks a combination" {
  rows = "a,b,c\n1,1,5\n2,2,0\n3,9,NA"
  expect checked("a + b + c", rows) == :incomplete([Hole { line: 4, name: "c" }])
  expect checked("log(c)", rows)
    == :incomplete([Hole { line: 3, name: "log(c)" }, Hole { line: 4, name: "log(c)" }])
  expect checked("a + b", rows) is :done(_)
}

table LargeNumber | written: Str | separator: Str {
  thousand        | "1,200"      | "\t"
  negative        | "-12,000"    | " "
  million         | "1,200,000"  | "\t"
  dollars         | "$1,200.50"  | "\t"
  owed            | "-$1,200"    | "\t"
  percent         | "1,200%"     | "\t"
  euros           | "€1.200"     | ";"
  cents           | "1.200,50"   | ";"
  tabbed          | "€1.200,50"  | "\t"
  points          | "1.200.000"  | ";"
}

test "no check runs on a number with marks between thousands, and nothing else is stopped by one" {
  (large, at) = (each(LargeNumber.all), each(0..4))
  sign = ["$", "€"].first_where(one => large.written.contains(one)) else ""
  percent = if large == :percent { "%" } else { "" }
  var values: List<Text> = ["{sign}900{percent}", "{sign}7{percent}", "{sign}900{percent}"]
  values.insert(at, large.written)
  lines = List.filled_by(4, row => "\n{row * row}{large.separator}{values[row]}")
  rows = "b{large.separator}a{lines.join("")}"
  for formula in [
    "a", "b:a", "I(a)", "log(a)", "I(a == 1200)", "factor(a > 8)", "factor(a) + a", "a ~ b",
    "log(a) ~ b", "a | a",
  ] {
    expect checked(formula, rows) == :marked_thousands(at + 2, "a", large.written)
  }

  for formula in ["b", "b + a - a", "factor(a)", "C(a) + b", "factor(a) ~ b", "b | a"] {
    expect checked(formula, rows) is :done(_)
  }
}

test "a fixed effect's field is needed on every row, before any column is" {
  rows = three_weeks.replace("Austin,3,0,1,12", "Austin,NA,0,1,NA")
  formula = each("price | city + week", "1 | city^week")
  expect checked(formula, rows) == :incomplete([Hole { line: 4, name: "week" }])
  expect checked("price | city^zone", three_weeks) == :missing_fields(["zone"])
}

fn long_decimal(edit rng: random.Rng) -> Text {
  "{1 + rng.below(9)}.{rng.below(100_000_000_000_000).zero_pad(14)}"
}

// Arithmetic on a factor that cancels is wasted, and such a factor can grow with the whole matrix.
fn is_in_lowest_terms(found: Combination) -> Bool {
  var common = found.divisor.abs()
  for multiple in found.multiples { common = gcd(common, multiple.times) }
  for value in found.effects.flat_map(own => own.values) { common = gcd(common, value) }
  common == Integer.from_int(1)
}

test "whichever level is the baseline, a combination's numbers are only as long as it needs" (
  seed: u32,
) {
  var rng = random.new(u64(seed))
  (cities, slopes) = (2 + rng.below(8), 1 + rng.below(3))

  // The first city has a row too few for each of these columns.
  lost = 1 + rng.below(slopes)
  var rows = "city,x0,x1,x2"
  for city in 0..cities {
    for _ in 0..if city == 0 { slopes + 1 - lost } else { slopes + 3 } {
      rows.add("\nc{city},{List.filled_by(3, _ => long_decimal(edit rng)).join(",")}")
    }
  }

  formula = "city * ({List.filled_by(slopes, at => "x{at}").join(" + ")})"
  model = design_of(formula, rows: rows, city: "c{each(0, rng.below(cities))}")
  :done(audit) = run(model) else panic("the check didn't run")
  expect audit.verdicts.count(verdict => verdict is :redundant(found) and is_in_lowest_terms(found))
    == lost
}

test "beside fixed effects too, quotients make a combination no longer than it needs" (seed: u32) {
  var rng = random.new(u64(seed)), rows = "city,week,fare,tip,km"
  for row in 0..16 {
    (city, week) = (row % 3, rng.below(4))
    rows.add("\n{city},{week},{List.filled_by(3, _ => long_decimal(edit rng)).join(",")}")
  }

  total = each("I((fare + tip) / km)", "I(fare / km + tip / km / 7 + 1 / (city + 3))")
  effects = each("city", "city + week")
  verdicts = audited("I(fare / km) + I(tip / km) + {total} | {effects}", rows).verdicts
  expect verdicts[2] is :redundant(found) and is_in_lowest_terms(found)
}
