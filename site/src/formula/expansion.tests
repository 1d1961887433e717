fn terms_in(text: Str, fields: [Text] = []) -> Text {
  found = expand(text, fields) catch mistake { return mistake.message }
  found.terms.list.map(term => found.label(term)).join(" ").replace("(Intercept)", "1")
}

test "each operator expands as it does in R" {
  expect terms_in("trips ~ price * city + hour") == "1 price city hour price:city"
  expect terms_in("y ~ a * b * c") == "1 a b c a:b a:c b:c a:b:c"
  expect terms_in("y ~ (a + b):(c + d)") == "1 a:c a:d b:c b:d"
  expect terms_in("y ~ (a + b + c + d)^2") == "1 a b c d a:b a:c a:d b:c b:d c:d"
  expect terms_in("y ~ (a + b + c)^9") == "1 a b c a:b a:c b:c a:b:c"
  expect terms_in("y ~ (a + b) / c") == "1 a b a:b:c"
  expect terms_in("y ~ a + c %in% (a + b)") == "1 a a:c:b"
  expect terms_in("y ~ (a * b - a):c") == "1 b:c a:b:c"
}

test "an interaction that's written in two orders appears once" {
  expect terms_in("y ~ a:b + b:a") == "1 a:b"
  expect terms_in("y ~ a * b + b * a") == "1 a b a:b"
  expect terms_in("y ~ a:b:c + c:(b:a) + b:a:c:a") == "1 a:b:c"
  expect terms_in("y ~ log( a ):`b` + b:log(a)") == "1 log(a):b"
  expect terms_in("y ~ a * b - b:a") == "1 a b"
}

test "a power of one variable is that variable, unless it's inside I()" {
  expect terms_in("y ~ a + a^2 + I(a^2)") == "1 a I(a^2)"
}

test "the last word on the intercept stands" {
  expect terms_in(each("y ~ a - 1", "y ~ 0 + a", "y ~ -1 + a", "y ~ (1 + a + 0)")) == "a"
  expect terms_in(each("y ~ 0 + a + 1", "y ~ a - 0")) == "1 a"
  expect terms_in("y ~ 0") == ""
}

test "a minus sign inside parentheses only removes what's inside them, or the intercept" {
  expect terms_in("y ~ a + (b - a)") == "1 a b"
  expect terms_in("y ~ a + (a - a)") == "1 a"
  expect terms_in("y ~ a + (a * b - a - b)") == "1 a a:b"
  expect terms_in("y ~ a + (b + (c - b) - b - a)") == "1 a c"
  expect terms_in("y ~ a + (b - a) - a") == "1 b"
  expect terms_in("y ~ a + (b - 1)") == "a b"
}

test "a dot is every field but the outcome" {
  expect terms_in("log(y) ~ . - b", fields: ["a", "y", "b", "c"]) == "1 a c"
  expect terms_in("y ~ .").contains("needs sample rows")
}

test "each step says what it changed" {
  found = expand("y ~ a * b + b:a - b - c", [])
  expect found.steps.map(step => step.written) == ["a * b", "b:a", "- b", "- c"]
  fates = found.steps.map(step => step.changes.map(change => change.fate))
  expect fates == [[:added, :removed_later, :added], [:repeated], [:removed], [:absent]]
}

test "what has no meaning as a term is explained" {
  expect terms_in("y ~ a + y").starts_with("y is the outcome")
  expect terms_in("y ~ 2 * a").starts_with("Only 0 or 1")
  expect terms_in("y ~ a > 2").starts_with("A comparison goes inside")
  expect terms_in("y ~ a^0.5").starts_with("Outside I()")
  expect terms_in("y ~ log(a:b)").starts_with("This shorthand doesn't work")
  expect terms_in("y ~ log(factor(a))").starts_with("A category can't")
  expect terms_in("y ~ I(a + 'b')").starts_with("Text can only")
}

test "a formula that explodes is refused at once" {
  names = List.filled_by(40, n => "x{n}")
  expect terms_in("y ~ .", fields: List.filled_by(50_000, n => "x{n}")).contains("too many")
  expect terms_in(names.join(" * ")).contains("too many")
  expect terms_in("({names.join(" + ")})^40").contains("too many")
}

type Letter = a | b | c | d

test "the terms are the different sets of letters" (products: List<(Letter, List<Letter>)>) {
  written = products.first_items(8).map(((first, rest)) => {
    [first].list().map(letter => "{letter.name}")
      + rest.first_items(5).map(letter => "{letter.name}")
  })

  found = expand("y ~ 0" + written.map(letters => " + {letters.join(":")}").join(""), [])
  sets =
    found.terms.list.map(term => found.label(term).split_text(":").map(name => "{name}").sorted())
  expected = Set.of(written.map(letters => Set.of(letters).keys().sorted()))
  expect sets.sorted() == expected.keys().sorted()
}

fn effects_in(text: Str) -> Text {
  found = expand(text, []) catch mistake { return mistake.message }
  found.effects.list.map(effect => effect.label()).join(" ")
}

test "a fixed effect that's repeated, in any order, counts once toward the four" {
  expect effects_in("y ~ 1 | city^week + week:city + factor(city)") == "city^week city"
  expect effects_in("y ~ 1 | a + b + c + a^b^c + C(a) + c:a:b:a + b^b") == "a b c a^b^c"
  expect effects_in("trips ~ price | a + b + c + d + e").starts_with("This page unpacks up to 4")
}

test "the outcome can't be a fixed effect" {
  expect effects_in(each("y ~ a | y", "y ~ a | b^factor(y)")).starts_with("y is the outcome")
}

test "a dot leaves out the fixed effects' fields, which may still be written" {
  fields: List<Text> = ["a", "y", "b", "c", "d"]
  expect terms_in("y ~ . | b + d^a", fields: fields) == "1 c"
  expect terms_in("y ~ . + b | b", fields: fields) == "1 a c d b"
}
