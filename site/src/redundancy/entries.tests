import ./audit
import ./helpers { audited, rides }
import ../model/helpers as models { design_of }

test "each column is the product of its parts" {
  rows = audited("price * city", rides).rows.map(row => row.map(cell => cell.full_text()).join(" "))
  expect rows == ["1 10 0 0 0 0", "1 2.5 1 0 2.5 0", "1 4 1 0 4 0", "1 6 0 1 0 6", "1 7 0 0 0 0"]
}

type City = austin | boston | chicago
type NearZero = Int where -2 <= it <= 2
data Ride { city: City, tenths: NearZero, hour: NearZero }

// Works a column out from its name alone, in tenths for each time that it has the price.
fn by_name(column: Str, ride: Ride) -> Text {
  var units = 1, places = 0
  for part in column.split_text(":") {
    if part.contains("price") { places += 1 }
    units *= match part.cut('[') {
      ("(Intercept)", _) => 1
      ("price", _) => ride.tenths
      ("hour", _) => ride.hour
      ("I(price - 2 * hour)", _) => ride.tenths - 20 * ride.hour
      ("city", some(level)) => if level == "{ride.city.name}]" { 1 } else { 0 }
      ("factor(hour)", some(level)) => if level == "{ride.hour}]" { 1 } else { 0 }
      ("I(hour > 0)", some(level)) => if (level == "TRUE]") == (ride.hour > 0) { 1 } else { 0 }
      else => panic("no rule for {part}")
    }
  }

  "{units}e-{places}"
}

test "from the pasted text on, each entry is what its column's name says" (
  first: Ride,
  others: List<Ride>,
  baseline: City,
) {
  pasted = [first].list() + others.first_items(7)

  // The fields aren't in the formula's order, one isn't used, and an hour has two spellings.
  lines = List.filled_by(pasted.size, at => {
    ride = pasted[at]
    "\n{ride.hour}{if at % 2 == 0 { "" } else { ".0" }},{at},{ride.city.name},{ride.tenths}e-1"
  })

  formula = each(
    "price * city * hour",
    "0 + factor(hour) / city + I(price - 2 * hour):price",
    "city:I(hour > 0) + price %in% city",
  )
  model = design_of(formula, rows: "hour,id,city,price{lines.join("")}", city: baseline.name)
  :done(found) = audit.run(model) else panic("the check didn't run")
  expect found.lines == List.filled_by(pasted.size, at => at + 2)
  for at, ride in pasted {
    for column in 0..model.columns.size {
      expect found.rows[at][column] == number.read(by_name(model.name(column), ride))
    }
  }
}
