import big

fn parsed(text: Str) -> Number { read(text) else panic("not a number") }

test "decimals are read and added exactly" {
  expect parsed("0.1").plus(parsed("0.2")) == parsed("0.30")
  expect parsed("-1.25e2").full_text() == "-125"
  expect parsed("100").full_text() == "100"
  expect parsed("+.5e-2").full_text() == "0.005"
  expect parsed("9007199254740992").is_less_than(parsed("9007199254740993"))
}

test "what isn't a number of a usable size is refused" {
  expect read(each("", "12o", "1,200", "$5", "Inf", "1e309", "1e999999999999")) is none
}

test "a fraction that no decimal can hold is shown as a fraction" {
  expect parsed("-3").inverse()?.full_text() == "-1/3"
  expect parsed("8").inverse()?.full_text() == "0.125"
  expect parsed("0").inverse() is none
}

test "whole powers are exact, and other powers are rounded" {
  expect parsed("1.1").power(whole(2)) == parsed("1.21")
  expect parsed("-2").power(whole(-3)) == parsed("-0.125")
  expect parsed("2").power(parsed("0.5"))?.full_text() == "≈1.414"
  expect parsed("-2").power(parsed("0.5")) is none
  expect parsed("9").power(parsed("1e9")) is none
}

test "rounding spreads to a product, unless that's zero" {
  root = Number.rounded(1.5)
  expect root.times(whole(2)) == Number.rounded(3.0)
  expect root.times(whole(0)) == whole(0) and whole(0).times(root) == whole(0)
}

test "a shortened number says that it's been shortened" {
  expect parsed("1.609344").short_text() == "1.609344"
  expect parsed("0.12345678901234").short_text() == "≈0.1235"
  expect parsed("-2.5e20").short_text() == "≈-2.5e20"
}

test "a decimal reads back from its text" (units: i32, places: u8) {
  value = parsed("{units}e-{places % 20}")
  expect parsed(value.full_text()) == value
}

type Top = Int where -30 <= it <= 30
type Bottom = Int where 1 <= it <= 12

fn fraction(top: Int, bottom: Int) -> Number {
  :exact(Ratio(big.Integer.from_int(top), big.Integer.from_int(bottom)))
}

// The claims only say that an exact answer is right, and not that there is one.
test "arithmetic on small fractions is never rounded" (a: Top, b: Bottom, c: Top, d: Bottom) {
  (left, right) = (fraction(a, b), fraction(c, d))
  expect left.plus(right) == fraction(a * d + c * b, b * d)
  expect left.times(right) == fraction(a * c, b * d)
  expect left.negated() == fraction(a, -b) and left.abs() == fraction(a.abs(), b)
  expect left.power(whole(3)) == fraction(a * a * a, b * b * b)
  expect left.is_less_than(right) == (a * d < c * b)
  if a != 0 {
    expect left.inverse() == fraction(b, a) and left.power(whole(-2)) == fraction(b * b, a * a)
  }
}
