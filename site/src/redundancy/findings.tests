import ./determinants { are_independent }
import ./helpers { equations, findings_in }
import ./modular
import ./ranks { Expected, random_panel }
import ../model/helpers as models { design_of, three_weeks }

test "an exact combination is written with its signs and its exact weights" {
  rows = "a,b,c\n3,1,0\n6,-2,4\n0,5,-5\n9,0.5,2.5"
  expect equations("a + b + c", rows) == ["Redundant: c = 1/3 × a − b"]
  expect equations("b + a + c", rows) == ["Redundant: c = −b + 1/3 × a"]
  expect findings_in("a + b + c", rows)[0].working([1, 6, -2, 4].map(number.whole), [])
    == "1/3 × 6 − (-2)"
}

test "logarithms are rounded, so they're only too close to call" {
  expect equations("log(a) + log(b) + log(a * b)", "a,b\n2,3\n5,7\n4,11\n9,2\n6,6")
    == ["Too close to call: log(a * b) ≈ log(a) + log(b)"]
}

test "a rounded column doesn't hide an exact combination of the others" {
  expect equations("log(a) + a + I(2 * a)", "a\n2\n3\n2\n3").first()
    == "Redundant: I(2 * a) = 2 × a"
}

test "a conversion that's been rounded is a near miss" {
  expect equations("0 + miles + km", "miles,km\n1,1.61\n2,3.22\n5,8.05\n10,16.09")
    == ["Near miss: km ≈ 1.609 × miles"]
}

test "columns that really differ get no finding, whatever their size" {
  expect equations(
    "year + a + b",
    "year,a,b\n2020,1e200,3e-200\n2021,5e200,1e-200\n2022,2e200,2e-200\n2023,4e200,9e-200",
  ).is_empty()
}

test "the reason fits the cause" {
  reasons = findings_in("a + b + c + d", "a,b,c,d\n0,5,1,2\n0,5,2,4\n0,5,4,8")
    .map(finding => finding.reason)
  expect reasons[0].starts_with("It's 0 on every row") and reasons[1].starts_with("It never varies")
  expect reasons[2] == "It moves in lockstep with c, so the two can't be estimated separately."
}

test "a weight that's too large for a float is still written" {
  rows = "a,b\n1e-300,1e300\n2e-300,{each("2e300", "2.0001e300")}"
  expect equations("0 + a + b", rows).size == 1
}

type UpToTwo = Int where 0 <= it <= 2

test "what's shown adds up on every row, and no baseline changes how many columns are lost" (
  rides: List<(UpToTwo, UpToTwo, UpToTwo)>,
) {
  cities = ["Austin", "Boston", "Chicago"]
  lines = rides.first_items(14).map(((price, city, hour)) => "\n1.{price},{cities[city]},{hour}")
  rows = "price,city,hour{lines.join("")}"
  var counts = Set<Int>()
  for baseline in cities {
    model = design_of("price * city + hour + I(hour / price)", rows: rows, city: baseline)
    check = audit.run(model)
    :done(checked) = check else continue
    found = list(model, check)
    exact = found.filter(finding => finding.severity == :redundant)
    counts.add(exact.size + found.count(finding => finding.severity == :too_few_rows))
    for finding in exact {
      expect checked.rows.all(row => total(finding.summands, row) == row[finding.column])
      expect checked.rows.all(row => worked_out(finding.working(row, [])) == row[finding.column])
    }
  }

  expect counts.size == min(rides.size, 1)
}

fn total(summands: [Summand], row: [Number]) -> Number? {
  var sum = number.whole(0)
  for summand in summands {
    sum = try sum.plus(try summand.weight.times(row[summand.column]))
  }

  sum
}

// Does the arithmetic that's written under "Check every row", as its reader would.
fn worked_out(text: Str) -> Number? {
  plain = text.replace(" − ", " + −").replace("−", "-1 × ").replace("(", "").replace(")", "")
  var sum = number.whole(0)
  for summand in plain.split_text(" + ") {
    var product = number.whole(1)
    for factor in summand.split_text(" × ") {
      (top, bottom) = factor.cut('/')
      product = try product.times(try number.read(top))
      product = try product.times(try number.read(bottom else "1")?.inverse())
    }

    sum = try sum.plus(product)
  }

  sum
}

test "a column that others make is redundant, unless it takes one of them for each row" (
  first: (UpToTwo, UpToTwo, UpToTwo, UpToTwo, UpToTwo),
  others: List<(UpToTwo, UpToTwo, UpToTwo, UpToTwo, UpToTwo)>,
) {
  rows: List<List<Int>> = ([first].list() + others.first_items(each(0..4))).map(
    ((a, b, c, d, e)) => [a, b - 1, c, d - 1, e, a + c].list()
  )
  lines = rows.map(row => "\n{row.map(value => "{value}").join(",")}")
  found = findings_in("0 + .", "a,b,c,d,e,f{lines.join("")}")
  var kept = List<Int>()
  for column in 0..6 {
    own = found.first_where(finding => finding.column == column)
    if are_independent(rows, kept + [column]) {
      expect own is none or own?.severity == Severity.near
      kept.push(column)
      continue
    }

    // It takes a column if the rest can't make it without that one.
    taken = kept.filter(one => are_independent(rows, kept.filter(other => other != one) + [column]))
    expected = if taken.size == rows.size { ("Too few rows", []) } else { ("Redundant", taken) }
    expect own.map(shown => (shown.severity.label, shown.summands.map(part => part.column)))
      == expected
  }
}

test "rounded or not, no equation takes a column for each row, or one that has too few rows" (
  cells: List<(UpToTwo, UpToTwo, UpToTwo)>,
  first_logged: Bool,
  second_logged: Bool,
) {
  lines = cells.first_items(each(1..5)).map(((a, b, c)) => "\n{a + 2},{b + 5},{c + 1}")
  (a, b) = (if first_logged { "log(a)" } else { "a" }, if second_logged { "sqrt(b)" } else { "b" })
  found = findings_in("{a} + {b} + c + I(2 * c) + log(c) + I(c + 1)", "a,b,c{lines.join("")}")
  short = found.filter(finding => finding.severity.label == "Too few rows")
  for finding in found {
    expect finding.summands.size < lines.size
    expect not finding.summands.any(part => short.any(other => other.column == part.column))
  }

  // No more columns can pass than there are rows, and the two that c makes exactly never do.
  unfit = found.filter(finding => finding.severity != :near).map(finding => finding.column)
  expect lines.is_empty() or (7 - unfit.size <= lines.size and unfit.has(4) and unfit.has(6))
}

test "a weight that the screening takes for 0 still counts toward too few rows" {
  expect findings_in("0 + a + b + c", "a,b,c\n1,0,1\n0,1,{modular.largest_prime}")
      .map(finding => finding.severity)
    == [:too_few_rows]
}

test "a denominator that's the first prime doesn't hide a combination with a fixed effect" {
  rows = "a,g\n{modular.largest_prime},x\n3,x\n5,z\n7,z\n9,z"
  expect equations("y ~ I(1/a) + I(2/a + 1) | g", rows)
    == ["Redundant: I(2/a + 1) = 2 × I(1/a) + g effect"]
}

test "a column is absorbed by the fixed effects that it needs, and no equation uses it" {
  expect equations("trips ~ treated * post + price | city + week", three_weeks)
    == ["Absorbed: treated = city effect", "Absorbed: post = week effect"]
  expect equations("trips ~ tenure + price + fare | city + week", three_weeks)
    == ["Redundant: fare = 2 × price + city effect", "Absorbed: tenure = city effect + week effect"]
  expect equations(
    "treated + price + I(price + treated) + I(0 * price) + I(2 * price) | week + city",
    three_weeks,
  )
    == [
      "Redundant: I(price + treated) = price + city effect",
      "Redundant: I(0 * price) = 0",
      "Redundant: I(2 * price) = 2 × price",
      "Absorbed: treated = city effect",
    ]
}

test "a column that's off by a hair is never absorbed" {
  rows = three_weeks.replace(",13,22", ",13.000000001,22")
  expect equations(
    each("tenure + price + fare | city + week", "price + fare + tenure | city + week"),
    rows,
  )
    == [
      "Redundant: fare = 2 × price + city effect",
      "Too close to call: tenure ≈ city effect + week effect",
    ]
  expect equations("tenure | city + week", three_weeks.replace(",13,22", ",13.01,22"))
    == ["Near miss: tenure ≈ city effect + week effect"]
}

test "fixed effects that could make any column leave too few rows, for a rounded one too" {
  formula = "trips ~ treated + {each("price", "log(price)")} | city^week + week:city + factor(city)"
  expect findings_in(formula, three_weeks).map(finding => (finding.severity, finding.effects))
    == [(:absorbed, [1]), (:too_few_rows, [])]
}

test "from the pasted text on, the verdicts are the model's, and what's shown adds up" (seed: u32) {
  panel = random_panel(seed)
  rows = panel.as_rows(value => "{value}e-1")
  model = design_of(". | {panel.effect_names().join(" + ")}", rows: rows)
  check = audit.run(model)
  :done(checked) = check else panic("the check didn't run")
  found = list(model, check)
  for column, expected in panel.expected() {
    own = found.first_where(finding => finding.column == column and finding.severity != :near)
    match expected {
      :fine => expect own is none
      :too_few_rows => expect own?.severity == Severity.too_few_rows
      :made(named, taken) => {
        shown = own else panic("it was passed as fine")
        is_absorbed = taken.is_empty() and not named.is_empty()
        expect shown.severity == if is_absorbed { Severity.absorbed } else { Severity.redundant }
        expect shown.effects == named and shown.summands.map(part => part.column) == taken
        for at, row in checked.rows {
          expect worked_out(shown.working(row, group_values(checked, column, at))) == row[column]
        }
      }
    }
  }
}
