import big { Integer }
import random
import ./helpers { audited, checked, rides }
import ../model/helpers as models { design_of, three_weeks }
import ../numbers/ratio { gcd }

test "a city with one price can't have a slope of its own" {
  verdicts = audited("price * city", rides).verdicts
  expect verdicts.map(verdict => verdict is :redundant(_))
    == [false, false, false, false, false, true]
}

test "there's no check without rows, or without a field that the model uses" {
  expect checked("price", "price,city") == :no_rows
  expect checked("price + log(hour) + hour + rain - rain", rides) == :missing_fields(["hour"])
}

test "a row with a hole stops the check, since it might be the one that breaks a combination" {
  rows = "a,b,c\n1,1,5\n2,2,0\n3,9,NA"
  expect checked("a + b + c", rows) == :incomplete([Hole { line: 4, name: "c" }])
  expect checked("log(c)", rows)
    == :incomplete([Hole { line: 3, name: "log(c)" }, Hole { line: 4, name: "log(c)" }])
  expect checked("a + b", rows) is :done(_)
}

table Value | written: Str {
  positive  | "4"
  zero      | "0"
  word      | "many"
  blank     | ""
  marked    | "NA"
}

fn Value.is_missing(self) -> Bool { self is :blank | :marked }

fn Value.is_number(self) -> Bool { self is :positive | :zero }

test "the rows that are checked are those that a fit would keep" (
  first: (Value, Value, Value),
  others: List<(Value, Value, Value)>,
) {
  rows = [first].list() + others.first_items(4)
  outcome = each("y", "factor(y)", "log(y)", "y / z", "I(y == 'many')", "y:z", "y + w", ".", "")
  is_given = match outcome {
    "y + w" | "." | "" => false
    "y / z" | "y:z" => rows.any(((y, z, _)) => not y.is_missing() and not z.is_missing())
    else => rows.any(((y, _, _)) => not y.is_missing())
  }

  var text = "id,y,z,x", dropped = List<Int>()
  for at, (y, z, x) in rows {
    text.add("\n{at},{y.written},{z.written},{x.written}")
    has_outcome = match outcome {
      "y" if rows.any(((other, _, _)) => other.is_number()) => y.is_number()
      "log(y)" => y == :positive
      "y / z" => y.is_number() and z == :positive
      "y:z" => not y.is_missing() and not z.is_missing()
      else => not y.is_missing()
    }

    if x.is_missing() or (is_given and not has_outcome) { dropped.push(at + 2) }
  }

  // With an intercept, an x that has one level would have no column, and so not be needed.
  match checked("{outcome} ~ 0 + x", text) {
    :incomplete(holes) => expect holes.map(hole => hole.line) == dropped
    :done(_) => expect dropped.is_empty()
    else => panic("the sample has rows, and has x")
  }
}

table Style | amounts: Str       | separator: Str {
  whole     | "4 -12 0"          | ","
  points    | "8.5 1e-3 7"       | ","
  commas    | "8,5 7,25 3"       | "\t"
  european  | "8,5 7,25 3"       | ";"
  dollars   | "$8.50 -$2 $7"     | ","
  units     | "$8 €9 12%"        | ","
  thousands | "1,200 12,000 950" | "\t"
}

const words: List<Text> = ["None", "#DIV/0!", "Inf", "-", "TRUE", "2o", "8 €", "1,2,3", "10.0.0.1"]

type Place = Int where 0 <= it <= 8
type Written = amount(Place) | word(Place)

test "however an outcome's numbers are written, its holes are just the words among them" (
  first: Written,
  others: List<Written>,
  style: Style,
) {
  outcomes = [first].list() + others.first_items(5)
  var text = "x{style.separator}y", strays = List<(Int, Text)>()
  for at, outcome in outcomes {
    value = match outcome {
      :amount(place) => style.amounts.words().list()[place % 3]
      :word(place) => words[place][..]
    }

    text.add("\n{at}{style.separator}\"{value}\"")
    if outcome is :word(_) { strays.push((at + 2, "{value}")) }
  }

  expect checked("factor(y) ~ x", text) is :done(_)
  check = checked(each("y ~ x", "I(y) ~ x", "(y) ~ 1 | x"), text)
  if 0 < strays.size < outcomes.size {
    :incomplete(holes) = check else panic("the check wasn't stopped by a hole")
    expect holes.map(hole => (hole.line, "{hole.stray else ""}")) == strays
  } else {
    expect check is :done(_) or (style == :thousands and check is :marked_thousands(_, _, _))
  }
}

test "text is named in an outcome that's worked out, and 8,5 is text beside decimal points" {
  expect checked("log(y) ~ x", "y,x\n4,1\nInf,2\n0,3") == :incomplete([
    Hole { line: 3, name: "log(y)", stray: "Inf" },
    Hole { line: 4, name: "log(y)" },
  ])
  expect checked("y ~ x", "y\tx\n4\t1.5\n8,5\t2\n1,200\t3")
    == :incomplete([Hole { line: 3, name: "y", stray: "8,5" }])
}

table LargeNumber | written: Str | separator: Str {
  thousand        | "1,200"      | "\t"
  negative        | "-12,000"    | " "
  million         | "1,200,000"  | "\t"
  dollars         | "$1,200.50"  | "\t"
  owed            | "-$1,200"    | "\t"
  percent         | "1,200%"     | "\t"
  euros           | "€1.200"     | ";"
  cents           | "1.200,50"   | ";"
  tabbed          | "€1.200,50"  | "\t"
  points          | "1.200.000"  | ";"
}

test "no check runs on a number with marks between thousands, and nothing else is stopped by one" {
  (large, at) = (each(LargeNumber.all), each(0..4))
  sign = ["$", "€"].first_where(one => large.written.contains(one)) else ""
  percent = if large == :percent { "%" } else { "" }
  var values: List<Text> = ["{sign}900{percent}", "{sign}7{percent}", "{sign}900{percent}"]
  values.insert(at, large.written)
  lines = List.filled_by(4, row => "\n{row * row}{large.separator}{values[row]}")
  rows = "b{large.separator}a{lines.join("")}"
  for formula in [
    "a", "b:a", "I(a)", "log(a)", "I(a == 1200)", "factor(a > 8)", "factor(a) + a", "a ~ b",
    "log(a) ~ b", "a | a",
  ] {
    expect checked(formula, rows) == :marked_thousands(at + 2, "a", large.written)
  }

  for formula in ["b", "b + a - a", "factor(a)", "C(a) + b", "factor(a) ~ b", "b | a"] {
    expect checked(formula, rows) is :done(_)
  }
}

test "a fixed effect's field is needed on every row, before any column is" {
  rows = three_weeks.replace("Austin,3,0,1,12", "Austin,NA,0,1,NA")
  formula = each("price | city + week", "1 | city^week")
  expect checked(formula, rows) == :incomplete([Hole { line: 4, name: "week" }])
  expect checked("price | city^zone", three_weeks) == :missing_fields(["zone"])
}

fn long_decimal(edit rng: random.Rng) -> Text {
  "{1 + rng.below(9)}.{rng.below(100_000_000_000_000).zero_pad(14)}"
}

// Arithmetic on a factor that cancels is wasted, and such a factor can grow with the whole matrix.
fn is_in_lowest_terms(found: Combination) -> Bool {
  var common = found.divisor.abs()
  for multiple in found.multiples { common = gcd(common, multiple.times) }
  for value in found.effects.flat_map(own => own.values) { common = gcd(common, value) }
  common == Integer.from_int(1)
}

test "whichever level is the baseline, a combination's numbers are only as long as it needs" (
  seed: u32,
) {
  var rng = random.new(u64(seed))
  (cities, slopes) = (2 + rng.below(8), 1 + rng.below(3))

  // The first city has a row too few for each of these columns.
  lost = 1 + rng.below(slopes)
  var rows = "city,x0,x1,x2"
  for city in 0..cities {
    for _ in 0..if city == 0 { slopes + 1 - lost } else { slopes + 3 } {
      rows.add("\nc{city},{List.filled_by(3, _ => long_decimal(edit rng)).join(",")}")
    }
  }

  formula = "city * ({List.filled_by(slopes, at => "x{at}").join(" + ")})"
  model = design_of(formula, rows: rows, city: "c{each(0, rng.below(cities))}")
  :done(audit) = run(model) else panic("the check didn't run")
  expect audit.verdicts.count(verdict => verdict is :redundant(found) and is_in_lowest_terms(found))
    == lost
}

test "beside fixed effects too, quotients make a combination no longer than it needs" (seed: u32) {
  var rng = random.new(u64(seed)), rows = "city,week,fare,tip,km"
  for row in 0..16 {
    (city, week) = (row % 3, rng.below(4))
    rows.add("\n{city},{week},{List.filled_by(3, _ => long_decimal(edit rng)).join(",")}")
  }

  total = each("I((fare + tip) / km)", "I(fare / km + tip / km / 7 + 1 / (city + 3))")
  effects = each("city", "city + week")
  verdicts = audited("I(fare / km) + I(tip / km) + {total} | {effects}", rows).verdicts
  expect verdicts[2] is :redundant(found) and is_in_lowest_terms(found)
}
