// Cuts a formula into names, numbers and symbols.
import scan
import unicode

// A stretch of the formula's text, in bytes.
pub data Span { start: Int, end: Int }

// What's wrong with a formula, and where.
pub data Mistake { message: Text, span: Span }

pub type Kind = name | number | quoted | symbol | end
pub data Token { kind: Kind, text: Text, span: Span }

const digits = ascii_set("0123456789")

// A symbol comes before any shorter one that it starts with.
const symbols: List<Text> = [
  "%in%", "**", "<=", ">=", "==", "!=", "~", "+", "-", "*", "/", ":", "^", "(", ")", "<", ">",
]

pub fn Span.through(self, last: Span) -> Span { Span { start: @start, end: last.end } }

pub fn Span.mistake(self, message: Str) -> Mistake { Mistake { message, span: self } }

// The last token is always the end.
pub fn split(formula: Str) -> List<Token> {
  var input = scan.new(formula), found = List<Token>()
  loop {
    // A formula that's pasted from a paper may have spaces that aren't ASCII.
    _ = input.eat_chars_while(char => unicode.trim("{char}").is_empty())
    start = input.offset()
    (kind, text) = read_token(edit input)
    found.push(Token { kind, text, span: Span { start, end: input.offset() } })
    if kind == :end { return found }
  }
}

fn read_token(edit input: scan.Scanner) -> (Kind, Text) {
  first = input.peek() else return (:end, "")
  if first == '`' { return (:name, read_quoted(edit input, "`")) }
  if first is '"' | '\'' { return (:quoted, read_quoted(edit input, "{first}")) }
  if starts_with_number(input.rest) { return (:number, read_number(edit input)) }
  if is_name_char(first) {
    word = input.eat_chars_while(is_name_char)
    return (kind_of(word), word)
  }

  (:symbol, read_symbol(edit input, first))
}

// TRUE and FALSE count as the numbers 1 and 0, in R's spelling or in Python's.
table kind_of(word: Str) -> Kind {
  "."                                    => :symbol
  "TRUE" or "FALSE" or "True" or "False" => :number
  else                                   => :name
}

// An unknown symbol is still a token, since the parser can say more about why it doesn't fit.
fn read_symbol(edit input: scan.Scanner, first: Char) -> Text {
  for symbol in symbols {
    if input.eat(symbol) { return plain_spelling(symbol) }
  }

  _ = input.eat("{first}")
  plain_spelling("{first}")
}

// Python and typeset papers have their own ways to write some symbols.
fn plain_spelling(symbol: Str) -> Text {
  match symbol {
    "**" => "^"
    "∼" | "˜" => "~"
    "−" | "–" => "-"
    "∗" => "*"
    else => symbol
  }
}

fn read_quoted(edit input: scan.Scanner, quote: Str) -> Text {
  opening = Span { start: input.offset(), end: input.offset() + 1 }
  _ = input.eat(quote)
  text: Text = input.eat_until_text(quote)
  if not input.eat(quote) { fail opening.mistake("This quote is never closed.") }
  if text.is_empty() {
    fail opening.mistake("There's nothing between these quotes.")
  }

  text
}

fn read_number(edit input: scan.Scanner) -> Text {
  start = input.offset()
  input.skip_while(digits)
  if input.eat(".") { input.skip_while(digits) }

  var ahead = input
  if ahead.eat("e") or ahead.eat("E") {
    _ = ahead.eat("+") or ahead.eat("-")
    if not ahead.eat_while(digits).is_empty() { input = ahead }
  }

  input.text_since(start)
}

fn starts_with_number(text: Str) -> Bool {
  text.trim_prefix(".").get(0) is some(byte) and byte.is_digit()
}

fn is_name_char(char: Char) -> Bool { char is '.' | '_' or unicode.is_word_char(char) }

// Writes a name as a formula needs it, which may be between backticks.
pub fn write_name(name: Str) -> Text {
  is_plain =
    kind_of(name) == :name and not starts_with_number(name) and name.char_list().all(is_name_char)
  if is_plain { name } else { "`{name}`" }
}
