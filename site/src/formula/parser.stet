// Reads a formula by R's grammar, and explains what it can't read.
import ./syntax { FixedEffect, Formula, Function, Node, Operator, Shape }
import ./tokens { Mistake, Span, Token }

// This keeps the tree shallow enough for every function that walks it.
const max_tokens = 600

const random_effect =
  "This page doesn't unpack random effects. For a fixed effect, end the formula with | city."

type Parser { tokens: List<Token>, at: Int = 0, open_calls: Int = 0 }

pub fn parse(text: Str) -> Formula fails Mistake {
  var parser = Parser { tokens: tokens.split(text) }
  if parser.tokens.get(max_tokens) is some(extra) {
    fail extra.span.mistake("This formula is too long for the page to unpack.")
  }

  parser.skip_assignment()
  parser.formula() catch TooDeep(_) {
    fail parser.peek().span.mistake("This is nested too deeply for the page to unpack.")
  }
}

fn Parser.peek(self) -> Token { @tokens[@at] }

fn Parser.next(edit self) -> Token {
  token = @peek()
  if token.kind != :end { @at += 1 }
  token
}

fn is_symbol(token: Token, symbol: Str) -> Bool { token.kind == :symbol and token.text == symbol }

fn Parser.upcoming(self, symbol: Str) -> Token? {
  @tokens[@at..].first_where(token => is_symbol(token, symbol))
}

fn Parser.eat(edit self, symbol: Str) -> Bool {
  is_there = is_symbol(@peek(), symbol)
  if is_there { @at += 1 }
  is_there
}

// A line from a script may start with `f <-` or `fit =`. With no ~ to come, = was meant for one.
fn Parser.skip_assignment(edit self) {
  if not @tokens.any(token => token.text.contains("~")) { return }
  [name, sign, next, ..] = @tokens[..] else return
  if name.kind != :name or sign.kind != :symbol { return }
  if sign.text == "=" { @at = 2 }
  if sign.text == "<" and next.text == "-" and sign.span.end == next.span.start { @at = 3 }
}

// The outcome and its ~ may be left out, since the columns don't depend on them.
fn Parser.formula(edit self) -> Formula {
  is_one_sided = @eat("~")
  first = @expression()
  var formula = if not is_one_sided and @eat("~") {
    Formula { response: first, predictors: @expression() }
  } else {
    Formula { response: none, predictors: first }
  }

  bar = @peek()
  if @eat("|") {
    if @upcoming("~") is some(tilde) {
      if formula.response is none and not is_one_sided {
        fail bar.span.mistake("The | and its fixed effects go last, as in trips ~ price | city.")
      }

      fail tilde.span.mistake(
        "This page doesn't unpack instruments. Write each stage as a formula of its own."
      )
    }

    formula.effects = @fixed_effects()
  }

  if @peek().kind != :end { fail out_of_place(@peek()) }
  formula
}

// Reads from just after the bar to the end.
fn Parser.fixed_effects(edit self) -> List<FixedEffect> {
  var effects = [@fixed_effect()].list()
  while @eat("+") { effects.push(@fixed_effect()) }
  if @peek().kind != :end { fail @not_a_fixed_effect() }
  effects
}

fn Parser.fixed_effect(edit self) -> FixedEffect {
  start = @peek().span
  var fields = [@field()].list()
  while @eat("^") or @eat(":") { fields.push_unique(@field()) }
  FixedEffect { fields, span: start.through(@tokens[@at - 1].span) }
}

fn Parser.field(edit self) -> Text {
  if @peek().kind == :end {
    fail @peek().span
      .mistake("The formula stops where a fixed effect, such as city, should come next.")
  }

  if @peek().kind != :name { fail @not_a_fixed_effect() }
  name = @next()
  if not @eat("(") { return name.text }

  is_factor =
    Function.all.any(function => function.makes_category() and function.written == name.text)
  field = @next()
  if is_factor and field.kind == :name and @eat(")") { return field.text }
  fail name.span.mistake(
    "A fixed effect is just a field, as in city or factor(city). Anything that's worked out goes before the |."
  )
}

// Explains the next token, which doesn't belong after the bar.
fn Parser.not_a_fixed_effect(self) -> Mistake {
  token = @peek()
  token.span.mistake(match (token.kind, token.text[..]) {
    (:symbol, "|") => "A formula has one |. Join its fixed effects with +."
    (:symbol, "*" | "/" | "%in%") => "{token.text} doesn't join fixed effects. Write city + week for both, or city^week for each combination."
    (:symbol, "[") => "This page doesn't unpack a slope for each group here. Write it before the |, as in hour:city | city."
    (:symbol, "(") if @upcoming("|") is not none => random_effect
    (:symbol, "(" | ")") => "Fixed effects take no parentheses, except in factor(city)."
    (:symbol, "-") =>
      "Nothing can be subtracted after the |. Fixed effects already replace the intercept."
    (:name, _) => "A + or ^ is missing before this. A name with spaces goes in `backticks`."
    (:quoted, _) => "A name goes in `backticks`, and not in quotes."
    else => "After the | come only the names of fields, joined by +, ^ or :, as in city + week."
  })
}

fn Parser.expression(edit self, least_precedence: Int = 1) -> Node fails Mistake | TooDeep {
  max_depth 60

  var left = @operand()
  while @operator() is some(operator) and operator.precedence >= least_precedence {
    @at += 1

    // Only powers group from the right.
    step = if operator == :power { 0 } else { 1 }
    right = @expression(least_precedence: operator.precedence + step)
    left = Node { span: left.span.through(right.span), shape: :binary(operator, left, right) }
  }

  left
}

fn Parser.operator(self) -> Operator? {
  token = @peek()
  Operator.all.first_where(operator => token.kind == :symbol and operator.symbol == token.text)
}

fn Parser.operand(edit self) -> Node fails Mistake | TooDeep {
  token = @next()
  shape: Shape = match (token.kind, token.text[..]) {
    (:name, name) => if @eat("(") { :call(function_named(token), @argument()) } else { :name(name) }
    (:number, digits) => :number(digits)
    (:quoted, text) => :quoted(text)
    (:symbol, ".") => :dot
    (:symbol, "(") => :group(@inside())
    (:symbol, "-") => :negative(@expression(least_precedence: Operator.power.precedence))
    (:symbol, "+") => return @expression(least_precedence: Operator.power.precedence)
    (:symbol, symbol) => fail token.span.mistake("A variable is missing before this {symbol}")
    (:end, _) => fail token.span.mistake("The formula stops where a variable should come next.")
  }

  Node { shape, span: token.span.through(@tokens[@at - 1].span) }
}

fn Parser.argument(edit self) -> Node fails Mistake | TooDeep {
  @open_calls += 1
  inner = @inside()
  @open_calls -= 1
  inner
}

// Reads from just after an opening parenthesis through its closing one.
fn Parser.inside(edit self) -> Node fails Mistake | TooDeep {
  opening = @tokens[@at - 1].span
  inner = @expression()
  if @eat(")") { return inner }
  if @peek().kind == :end { fail opening.mistake("This parenthesis is never closed.") }
  if is_symbol(@peek(), "|") {
    fail @peek().span.mistake(
      if @open_calls == 0 {
        random_effect
      } else {
        "This page doesn't read | inside a function. For “or”, write I((a > 1) + (b > 1) > 0)."
      }
    )
  }

  fail out_of_place(@peek())
}

fn function_named(token: Token) -> Function {
  name = token.text.trim_prefix("np.")
  Function.all.first_where(function => function.written == name)
    else fail token.span.mistake("This page doesn't unpack {name}(). {instead_of(name)}")
}

table instead_of(function: Str) -> Str {
  "poly"              => "Write the powers out, as in price + I(price^2)."
  "offset"            => "An offset makes no column, so leave it out here."
  "relevel"           => "Write the plain name, and choose its baseline below."
  "scale" or "center" => "To center a variable, write something like I(price - 10)."
  "lm" or "glm" or "feols" or "ols" or "smf.ols" => "Paste just the formula from inside it."
  "ln"                => "The natural logarithm is log()."
  else                => "It knows I, factor, C, log, log2, log10, log1p, sqrt, exp and abs."
}

// Explains a token that follows a whole expression, and isn't an operator.
fn out_of_place(token: Token) -> Mistake {
  token.span.mistake(match (token.kind, token.text[..]) {
    (:symbol, ")") => "This parenthesis was never opened."
    (:symbol, "~") => "A formula has one ~, between the outcome and what explains it."
    (:symbol, "=") => "Write ~ between the outcome and what explains it, or == to compare."
    (:symbol, ",") =>
      "Commas aren't read here. Join terms with +, and give a function one argument."
    (:symbol, "(") | (:name, _) | (:number, _) | (:quoted, _) =>
      "A +, * or : is missing before this. A name with spaces goes in `backticks`."
    else => "This symbol has no meaning in a formula."
  })
}
