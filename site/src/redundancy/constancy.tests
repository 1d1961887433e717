import ./helpers { equations, findings_in }
import ./ranks { random_panel }
import ../model/helpers as models { populations, three_weeks }

test "a rounded column is absorbed by a fixed effect within whose groups it never varies" {
  expect equations("log(week) + price | city + week", three_weeks)
    == ["Absorbed: log(week) = week effect"]
  expect equations(
    "log(trips) ~ log(price) + log(population) + sqrt(fuel) | city + week",
    populations,
  ) == ["Absorbed: log(population) = city effect", "Absorbed: sqrt(fuel) = week effect"]
  expect equations("trips ~ log(price) * log(population) | city", populations)
    == ["Absorbed: log(population) = city effect"]
  expect equations("exp(tax):I(population^0.5) + I(2^fuel) | city + week", populations)
    == ["Absorbed: I(2^fuel) = week effect", "Absorbed: exp(tax):I(population^0.5) = city effect"]
}

test "a rounded column names the fixed effect with the fewest groups, or else the first" {
  expect equations("trips ~ log(tax) + log(fare / km) | city + region", populations)
    == ["Absorbed: log(tax) = region effect", "Absorbed: log(fare/km) = city effect"]
  (first, second) = each(("city", "population"), ("population", "city"))
  expect equations("log(tax) | city^week + {first} + {second}", populations)
    == ["Absorbed: log(tax) = {first} effect"]
}

test "a rounded column that's 0 throughout a group doesn't vary there" {
  rows = "city,price,open\nA,2,0\nA,3,0\nB,5,1\nB,5,1"
  expect equations("log(price):open | city", rows) == ["Absorbed: log(price):open = city effect"]
  expect equations("log(open^0) | city", rows) == ["Absorbed: log(open^0) = city effect"]
  expect equations("log(price):I(0 * open) | city", rows)
    == ["Redundant: log(price):I(0 * open) = 0"]
}

test "a rounded column is absorbed if it never varies, even though its parts and its floats do" {
  column = each("I(log(fare) - log(km))", "sqrt(fare):I(km^-0.5)", "log(population):fare:I(1/km)")
  expect equations("{column} | week + city", populations) == ["Absorbed: {column} = city effect"]
  expect equations(
    "log1p(tolls):price | city",
    "city,tolls,price\nA,0,8\nA,0,9\nA,4,0\nB,3,1\nB,1,2",
  ) == ["Absorbed: log1p(tolls):price = city effect"]
}

test "a rounded column that varies on one row isn't absorbed, even if its floats are all alike" {
  with_last = "{populations.strip_suffix("2700000,9,3.2,9,8,14") else panic("the last row")}"
  formula = "trips ~ log(population) | city"
  expect equations(formula, "{with_last}3500000,9,3.2,9,8,14").is_empty()
  expect equations(formula, "{with_last}{each("2700001", "2700000.00000000000001")},9,3.2,9,8,14")
    == ["Too close to call: log(population) ≈ city effect"]
  expect equations("exp(-a) | city", "city,a\nA,1000\nA,2000\nB,1\nB,1")
    == ["Too close to call: exp(-a) ≈ city effect"]
}

test "a rounded column isn't absorbed by two fixed effects, by lone rows, or with no bar" {
  expect equations(
    "trips ~ log(fuel / population) | city + week{each("", " + city^week")}",
    populations,
  ) == ["Too close to call: log(fuel/population) ≈ city effect + week effect"]
  expect findings_in("trips ~ log(price) | city^week", populations).map(finding => finding.severity)
    == [:too_few_rows]
  expect equations("trips ~ log(population) + city", populations).map(text => text.cut_text(" ≈").0)
    == ["Too close to call: city[Chicago]"]
}

test "no equation uses a rounded column that's absorbed, and the exact ones stay as they were" {
  formula =
    "log(population) + population + log(price) + log(price * population) + km + I(km + tax) | city"
  expect equations(formula, populations) == [
    "Redundant: I(km + tax) = km + city effect",
    "Absorbed: log(population) = city effect",
    "Absorbed: population = city effect",
    "Too close to call: log(price * population) ≈ log(price) + city effect",
  ]
}

test "the logarithm of a field is absorbed just if one fixed effect gives each group one value" (
  seed: u32,
) {
  panel = random_panel(seed)
  height = panel.columns[0].size
  found = findings_in(
    "log(a) + log(b) + log(c) + log(d) + log(e) | {panel.effect_names().join(" + ")}",
    panel.as_rows(value => "{value + 10_000}"),
  )
  for column, values in panel.columns {
    var named = List<Int>(), fewest = height
    for effect, own in panel.groups {
      pairs = Set.of(List.filled_by(height, row => (own.of_row[row], values[row])))
      if pairs.size == own.count < fewest {
        named = [effect]
        fewest = own.count
      }
    }

    absorbed = found.filter(finding => finding.column == column and finding.severity == :absorbed)
    expect absorbed.flat_map(finding => finding.effects) == named
    expect named.is_empty()
      or not found.any(finding => finding.summands.any(part => part.column == column))
  }
}
