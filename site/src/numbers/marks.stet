// Whether a point or a comma marks a sample's decimals. Where one does, the other may stand between
// thousands, so a number such as 1.200 can't be read by itself.
import decimal

pub table Mark | written: Str {
  point        | "."
  comma        | ","
}

pub fn Mark.other(self) -> Mark {
  if self == :point { :comma } else { :point }
}

// This is the usual mark, unless the texts plainly use the other one and only that.
pub fn decimal_mark(texts: [Str], usual: Mark) -> Mark {
  shown = Mark.all.filter(mark => texts.any(text => mark.is_plainly_decimal_in(text)))
  if shown is [only] { only } else { usual }
}

pub fn Mark.is_plainly_decimal_in(self, text: Str) -> Bool {
  text.contains(@written)
    and not @could_group_thousands(text)
    and decimal.split(text.replace(@written, ".")) is not none
}

pub fn Mark.could_group_thousands(self, text: Str) -> Bool {
  (first, rest) = text.trim_prefix("-").trim_prefix("+").cut_text(@written)
  last = rest else return false
  first.parse_digits(10) is some(thousands)
    and 1 <= thousands <= 999
    and last.size == 3
    and last.parse_digits(10) is not none
}
