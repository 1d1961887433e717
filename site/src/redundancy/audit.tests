import ../model/helpers { design_of }

const rides = "price,city,km\n10,Austin,2\n2.5,Boston,3\n4,Boston,7\n6,Chicago,1\n7,Austin,5"

fn checked(formula: Str, rows: Str) -> Check {
  run(design_of(formula, rows: rows), sample.read(rows))
}

fn audited(formula: Str, rows: Str) -> Audit {
  :done(audit) = checked(formula, rows) else panic("the check didn't run")
  audit
}

test "each column is the product of its parts" {
  rows = audited("price * city", rides).rows.map(row => row.map(cell => cell.full_text()).join(" "))
  expect rows == ["1 10 0 0 0 0", "1 2.5 1 0 2.5 0", "1 4 1 0 4 0", "1 6 0 1 0 6", "1 7 0 0 0 0"]
}

test "a city with one price can't have a slope of its own" {
  verdicts = audited("price * city", rides).verdicts
  expect verdicts.map(verdict => verdict is :redundant(_))
    == [false, false, false, false, false, true]
}

test "there's no check without rows, or without a field that the model uses" {
  expect checked("price", "price,city") == :no_rows
  expect checked("price + log(hour) + hour + rain - rain", rides) == :missing_fields(["hour"])
}

test "a row with a hole stops the check, since it might be the one that breaks a combination" {
  rows = "a,b,c\n1,1,5\n2,2,0\n3,9,NA"
  expect checked("a + b + c", rows) == :incomplete([Hole { line: 4, name: "c" }])
  expect checked("log(c)", rows)
    == :incomplete([Hole { line: 3, name: "log(c)" }, Hole { line: 4, name: "log(c)" }])
  expect checked("a + b", rows) is :done(_)
}
