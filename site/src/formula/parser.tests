// Puts brackets round each operation, to show how the tree is grouped.
fn bracketed(node: Node) -> Text {
  match node.shape {
    :binary(operator, left, right) => "[{bracketed(left)}{operator.symbol}{bracketed(right)}]"
    :negative(inner) => "[-{bracketed(inner)}]"
    else => node.label()
  }
}

fn grouping(text: Str) -> Text { bracketed(parse(text).predictors) }

// The part of the text that's blamed, and then the message.
fn complaint(text: Str) -> Text {
  _ = parse(text) catch mistake {
    return "[{text[mistake.span.start..mistake.span.end]}] {mistake.message}"
  }

  "no mistake"
}

test "operators bind as they do in R" {
  expect grouping("y ~ a + b * c:d - 1") == "[[a+[b*[c:d]]]-1]"
  expect grouping("y ~ -1 + a / b %in% c") == "[[-1]+[a/[b%in%c]]]"
  expect grouping("y ~ -a^2^3") == "[-[a^[2^3]]]"
}

test "the outcome is optional" {
  expect parse("log( trips )~a").response?.label() == "log(trips)"
  expect parse("~ a").response is none
  expect parse("a * b").response is none
}

test "labels have standard spacing, and backticks only where they're needed" {
  expect grouping("I( (price-1.5e2) ** 2/.5 )") == "I((price - 1.5e2)^2/.5)"
  expect grouping("`base fare` + `wait.time` + città") == "[[`base fare`+wait.time]+città]"
  expect grouping("I(`TRUE` == TRUE)") == "I(`TRUE` == TRUE)"
  expect grouping("np.log(a):I(city=='Austin')") == `[log(a):I(city == "Austin")]`
}

test "a formula can be pasted from a typeset paper" {
  expect grouping("y\u{a0}∼ a ∗ b −\n 1") == "[[a*b]-1]"
}

test "a mistake points at its cause" {
  expect complaint("y ~ a +") == "[] The formula stops where a variable should come next."
  expect complaint("y ~ (a + b") == "[(] This parenthesis is never closed."
  expect complaint("y ~ a)") == "[)] This parenthesis was never opened."
  expect complaint("y ~ a + * b") == "[*] A variable is missing before this *"
  expect complaint("y ~ `a") == "[`] This quote is never closed."
  expect complaint("y ~ a € b") == "[€] This symbol has no meaning in a formula."
  expect complaint("y ~ base fare").starts_with("[fare] A +, * or : is missing")
  expect complaint("y = a").starts_with("[=] Write ~")
  expect complaint("y ~ a ~ b").starts_with("[~] A formula has one ~")
  expect complaint("y ~ poly(a, 2)").starts_with("[poly] This page doesn't unpack poly(). Write")
}

test "a pasted call that fits the model is asked for just its formula" {
  (text, name) = each(
    ("lm(trips ~ price * city, data = rides)", "lm"),
    ("fit <- lm(trips ~ price)", "lm"),
    ("glm(tipped ~ km, family = binomial)", "glm"),
    ("feols(trips ~ price | city, rides)", "feols"),
    ("ols('trips ~ price', rides)", "ols"),
    (`smf.ols("trips ~ price", data=rides).fit()`, "smf.ols"),
  )

  expect complaint(text)
    == "[{name}] This page doesn't unpack {name}(). Paste just the formula from inside it."
}

test "lm is only special when it's called" { expect grouping("y ~ lm + ols") == "[lm+ols]" }

test "each other function that isn't unpacked has its own advice" {
  (name, advice) = each(
    ("poly", "Write the powers out, as in price + I(price^2)."),
    ("offset", "An offset makes no column, so leave it out here."),
    ("relevel", "Write the plain name, and choose its baseline below."),
    ("scale", "To center a variable, write something like I(price - 10)."),
    ("center", "To center a variable, write something like I(price - 10)."),
    ("ln", "The natural logarithm is log()."),
    ("ns", "It knows I, factor, C, log, log2, log10, log1p, sqrt, exp and abs."),
  )

  expect complaint("y ~ {name}(a)") == "[{name}] This page doesn't unpack {name}(). {advice}"
}

test "a huge formula is refused" {
  expect complaint("(".repeat(200) + "a").contains("nested too deeply")
  expect complaint("a + ".repeat(400) + "a").contains("too long")
}

test "any text is read or explained, without a panic" (text: Text) {
  expect not complaint(text).is_empty()
}

test "the name that a formula is assigned to isn't part of its outcome" {
  expect parse("f <- trips ~ price").response?.label() == "trips"
  expect complaint("fit = lm(trips ~ price)").ends_with("Paste just the formula from inside it.")
}

fn outcome_of_reading(text: Str) -> Text {
  formula = parse(text) catch _ { return complaint(text) }
  "{formula.response?.label() else ""} ~ {bracketed(formula.predictors)}"
}

test "an assignment changes nothing about how the rest is read" {
  assignment = each("f <- ", "f<-", "model.1 = ", "`my fit` <-\n  ")
  rest = each(
    "trips ~ price * city",
    "log(trips) ∼ price",
    "~ price - 1",
    "trips ~ (price",
    "lm(trips ~ price, data = rides)",
    `smf.ols("trips ~ price", data=rides).fit()`,
  )

  expect outcome_of_reading("{assignment}{rest}") == outcome_of_reading(rest)
}

test "an equation, or an outcome that's a comparison, isn't taken for an assignment" {
  expect complaint("y = log(a) + b").starts_with("[=] Write ~")
  expect parse("change < -1 ~ a").response?.label() == "change < -1"
}

fn effects_in(text: Str) -> List<Text> { parse(text).effects.map(effect => effect.label()) }

test "fixed effects are fields, with or without factor(), and joined by ^ or :" {
  expect effects_in("y ~ a | city + factor(week)") == ["city", "week"]
  expect effects_in("f <- y ~ a|C(city):`a|b`**as.factor(day)^city") == ["city^`a|b`^day"]
  expect effects_in(each("a | city", "~ a | city")) == ["city"]
  expect grouping("y ~ a + b | city") == "[a+b]"
}

test "anything else after the bar, and any other bar, gets a hint that fits" {
  (text, start) = each(
    ("trips ~ price |", "[] The formula stops where a fixed effect"),
    ("trips ~ price | city^", "[] The formula stops where a fixed effect"),
    ("trips ~ price | city * week", "[*] * doesn't join fixed effects. Write city + week"),
    ("trips ~ price | city[hour]", "[[] This page doesn't unpack a slope for each group"),
    ("trips ~ price + (1 | city)", "[|] This page doesn't unpack random effects"),
    ("trips ~ log(km) + (1 + price || city)", "[|] This page doesn't unpack random effects"),
    ("trips ~ price | week + (1 | city)", "[(] This page doesn't unpack random effects"),
    ("trips ~ hour | city | price ~ rain", "[~] This page doesn't unpack instruments"),
    ("trips ~ hour | price ~ rain", "[~] This page doesn't unpack instruments"),
    ("trips ~ price | city | week", "[|] A formula has one |"),
    ("trips ~ price || city", "[|] A formula has one |"),
    ("trips | city ~ price", "[|] The | and its fixed effects go last"),
    ("trips ~ | city", "[|] A variable is missing before this |"),
    ("trips ~ I((a > 1 | b > 1))", "[|] This page doesn't read | inside a function"),
    ("trips ~ price | log(city)", "[log] A fixed effect is just a field"),
    ("trips ~ price | factor(city^week)", "[factor] A fixed effect is just a field"),
    ("trips ~ price | factor(", "[factor] A fixed effect is just a field"),
    ("trips ~ price | (city + week)", "[(] Fixed effects take no parentheses"),
    ("trips ~ price | city - 1", "[-] Nothing can be subtracted"),
    ("trips ~ price | city week", "[week] A + or ^ is missing"),
    ("trips ~ price | 'city'", "['city'] A name goes in `backticks`"),
    ("trips ~ price | city^2", "[2] After the | come only the names of fields"),
    ("trips ~ price | 0", "[0] After the | come only the names of fields"),
    ("trips ~ price | .", "[.] After the | come only the names of fields"),
  )

  expect complaint(text).starts_with(start)
}

test "any text after a bar is read or explained, without a panic" (picks: List<u8>) {
  pieces = ["a", "factor", "(", ")", "+", "^", ":", "|", "~", "[", "1"]
  expect not complaint("y ~ a | {picks.map(pick => pieces[Int(pick) % 11]).join(" ")}").is_empty()
}
