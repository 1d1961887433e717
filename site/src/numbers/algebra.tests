import random
import ../formula/parser
import ../model/arithmetic
import ../sample/sample

// Arithmetic on numbers alone, as both an expression and a float.
fn read(text: Str) -> (Expression, F64)? {
  (node, table) = (parser.parse("I({text})").predictors, sample.read("a\n1"))
  value = try arithmetic.evaluate(node, table, table.rows[0])
  (arithmetic.unrounded(node, table, table.rows[0]), value.to_float())
}

fn are_same(left: Str, right: Str) -> Bool {
  (a, b) = (read(left) else panic("a hole"), read(right) else panic("a hole"))
  are_equal(a.0, b.0)
}

test "the usual laws of logarithms, roots and powers are known" {
  for (left, right) in [
    ("log(6) - log(4)", "log(3) - log(2)"),
    ("log(1000003 * 999983) - log(999983)", "log(1000003)"),
    ("log(1) * 8", "0"),
    ("log1p(0) * 8", "sqrt(0) * 9"),
    ("log1p(8)", "2 * log1p(2)"),
    ("log10(1000) + 1", "log2(16)"),
    ("log(sqrt(12) * exp(3))", "log(12) / 2 + 3"),
    ("log(7) * 3 / 2", "log(7) * 9 / 6"),
    ("log(6) * log(35)", "log(35) * log(6)"),
    ("(log(6) - log(35))^2", "(log(35) - log(6))^2"),
    ("abs(log(0.1))", "abs(log(10))"),
    ("abs(log(1))", "0"),
    ("sqrt(49) + 1", "sqrt(25) + 3"),
    ("sqrt(8) / sqrt(2)", "8^(1/3)"),
    ("exp(0.5) * exp(1.5)", "exp(3) / exp(1)"),
    ("exp(log(6) - log(4)) + 1", "1 + exp(log(3) - log(2))"),
    ("1 / (log(9) - log(6))", "1 / (log(3) - log(2))"),
    ("1^log(3)", "log(3)^0"),
  ] {
    expect are_same(left, right) and are_same(right, left)
  }
}

test "values that differ are never equal, however alike their floats or their forms" {
  for (left, right) in [
    ("log(1e20)", "log(1e20 + 1)"),
    ("exp(-1000)", "exp(-2000)"),
    ("1 + exp(-100)", "1"),
    ("sqrt(1e40 + 1)", "1e20"),
    ("sqrt(log(0.5)^2)", "log(0.5)"),
    ("abs(log(0.5))", "log(0.5)"),
    ("abs(-sqrt(2))", "-sqrt(2)"),
    ("log(2 + sqrt(3))", "log(2) + log(sqrt(3))"),
    ("log2(3)", "log10(3)"),
    ("log(2)^9", "log(2)^10"),
  ] {
    expect not are_same(left, right) and not are_same(right, left)
  }
}

test "what's too long to multiply out is equal only if it's written alike" {
  tower = "{"(".repeat(12)}log(2) + log(3) - 1{")^8".repeat(12)}"
  long = each(
    tower,
    "1.0000001^1000000.5",
    "sqrt(1)^1e300 * 0.5^1e300",
    "{"(".repeat(12)}log(2) / 3{")^8".repeat(12)}",
  )
  expect are_same(long, long) and not are_same(long, "{long} + 1e-99")
}

type Small = Int where 1 <= it <= 9

test "products are equal just when whole numbers say so" (a: Small, b: Small, c: Small) {
  for d in 1..=9 {
    for log in ["log", "log2", "log10"] {
      expect are_same("{log}({a}) * {b}", "{log}({c}) * {d}") == (Int(a).pow(b) == Int(c).pow(d))
    }

    expect are_same("log({a}) - log({b})", "log({c}) - log({d})") == (a * d == c * b)
    expect are_same("sqrt({a}) * {b}", "sqrt({c}) * {d}") == (a * b * b == c * d * d)
    expect are_same("sqrt({a}) * sqrt({b})", "sqrt({c}) * sqrt({d})") == (a * b == c * d)
    expect are_same("exp({a}) * exp({b})", "exp({c}) * exp({d})") == (a + b == c + d)
  }
}

fn random_text(edit rng: random.Rng, depth: Int) -> Text {
  if depth == 0 or rng.below(6) == 0 {
    return ["0", "1", "2", "(-1)", "(-2)", "0.5", "3", "4", "5", "10"][rng.below(10)]
  }

  inner = random_text(edit rng, depth - 1)
  if rng.below(2) == 0 {
    return "{["log", "log2", "log10", "log1p", "sqrt", "exp", "abs", "-"][rng.below(8)]}({inner})"
  }

  "({inner} {["+", "-", "*", "/", "^"][rng.below(5)]} {random_text(edit rng, depth - 1)})"
}

// With so few numbers to start from, many of the pairs are equal.
test "expressions that are equal have the same float, but for rounding" (seed: u32) {
  var rng = random.new(u64(seed))
  values = List.filled_by(30, _ => random_text(edit rng, 3)).filter_map(text => read(text))
  for at, (left, a) in values {
    for (right, b) in values[..at] {
      if are_equal(left, right) { expect (a - b).abs() <= 1e-6 * max(a.abs(), 1.0) }
    }
  }
}
