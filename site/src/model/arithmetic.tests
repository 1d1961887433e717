// The proof about the matrix takes a worked-out value as it's given, so these tests have to check
// it.
import ../formula/parser

fn value_of(text: Str) -> Text {
  table = sample.read("a,b,city,gap,yes,no\n4,0.5,Austin,NA,TRUE,false")
  evaluate(parser.parse(text).predictors, table, table.rows[0])?.full_text() else "hole"
}

test value_of {
  "I((a + 1) * b)"            => "2.5"
  "I(a + 1 * b)"              => "4.5"
  "I(a - b - 1)"              => "2.5"
  "I(a / 3 / b)"              => "8/3"
  "I(-a^2)"                   => "-16"
  "I(b^-a)"                   => "16"
  "I(yes * a + no)"           => "4"
  "I((city == 'Austin') * a)" => "4"
  "I(('Austin' != city) * a)" => "0"
}

test "each function gives its own value, which is marked as rounded" {
  calls = ["log(a)", "log2(a)", "log10(a)", "log1p(a)", "sqrt(a)", "exp(a)"]
  expect calls.map(call => value_of(call)) == ["≈1.386", "≈2", "≈0.6021", "≈1.609", "≈2", "≈54.6"]
}

test "what's worked out from a rounded number is rounded too" {
  expect value_of("I(sqrt(a) + b)") == "≈2.5"
  expect value_of("I(b - sqrt(a))") == "≈-1.5"
  expect value_of("I(b / sqrt(a))") == "≈0.25"
  expect value_of("I(sqrt(a)^2)") == "≈4"
  expect value_of("abs(log2(b))") == "≈1"
}

test "a fraction that's too long to keep is marked as rounded" {
  expect value_of("I((1 + 1e-200) * (a + 1e-200))") == "≈4"
}

fn unrounded_text(text: Str) -> Text {
  table = sample.read("a,b,city\n4,0.5,Austin")
  unrounded(parser.parse(text).predictors, table, table.rows[0]).text()
}

test unrounded_text {
  "I(a * b)"                       => "2"
  "log(a / 3)"                     => "log(4/3)"
  "I((city == 'Austin') + exp(b))" => "1 + exp(0.5)"
  "I((log(a) - b) * (a / 3))"      => "(log(4) − 0.5) × (4/3)"
  "I(log(a) - b - (b - log1p(a)))" => "log(4) − 0.5 − (0.5 − log1p(4))"
  "I(a / (sqrt(a) * b))"           => "4 / (sqrt(4) × 0.5)"
  "I((a^b)^-b)"                    => "(4^0.5)^(-0.5)"
  "I(-(log(a) + b))"               => "−(log(4) + 0.5)"
  "I((-log(a))^2)"                 => "(−log(4))^2"
  "I(b^2000)"                      => "0.5^2000"
}

test "the longest numbers that can be read are still exact" {
  digits = "7".repeat(60)
  written = each("{digits}e-330", "{digits}e248", "1e-330", "1e308")
  table = sample.read("a\n{written}")
  node = parser.parse("log1p(a)").predictors
  expect unrounded(node, table, table.rows[0]) is :call(:log1p, :exact(_))
}

test "what has no answer is a hole, and never 0" {
  expect value_of(each("I(gap * 0)", "I(gap == 'x')", "I(gap != 'x')", "I(city + 1)")) == "hole"
  expect value_of(each("I(a / no)", "log(no)", "sqrt(-a)", "exp(1000)", "I(absent)")) == "hole"
}

test "two fields of text can be compared, and so can a field and TRUE" {
  table = sample.read("pickup,dropoff,shared\nNorth,North,TRUE\nNorth,South,FALSE")
  node = parser.parse(each("I(pickup == dropoff)", "I(shared == TRUE)")).predictors
  expect table.rows.map(row => evaluate(node, table, row)?.full_text() else "hole") == ["1", "0"]
}

// Two operands are equal just when they have the same meaning. One with none is missing.
table Operand | cell: Str | constant: Str | meaning: Str {
  north       | "North"   | "'North'"     | "north"
  south       | "South"   | "'South'"     | "south"
  eight       | "8"       | "8"           | "8"
  eight_point | "8.0"     | "8.0"         | "8"
  one         | "1"       | "1"           | "1"
  yes         | "TRUE"    | "TRUE"        | "1"
  python_yes  | "True"    | "True"        | "1"
  no          | "FALSE"   | "FALSE"       | "0"
  python_no   | "False"   | "False"       | "0"
  missing     | "NA"      | "b"           | ""
}

test "== and != have an answer for any two values, and a hole only for a missing one" {
  (left, right) = (each(Operand.all), each(Operand.all))
  table = sample.read("id,a,b\n0,{left.cell},{right.cell}")
  (sign, other) = (each("==", "!="), each("b", right.constant))
  node = parser.parse(each("I(a {sign} {other})", "I({other} {sign} a)")).predictors
  expect node.sources().all(field => table.fields.has(field))

  found = evaluate(node, table, table.rows[0])?.full_text() else "hole"
  holds = (left.meaning == right.meaning) == (sign == "==")
  expect found
    == if left == :missing or right == :missing { "hole" } else if holds { "1" } else { "0" }
}
