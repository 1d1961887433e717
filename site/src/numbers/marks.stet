// What a point or a comma can mean in a number. Where one marks decimals, the other may stand
// between thousands, so a number such as 1.200 can't be read by itself.
import decimal

pub table Mark | written: Str {
  point        | "."
  comma        | ","
}

pub fn Mark.other(self) -> Mark {
  if self == :point { :comma } else { :point }
}

pub fn groups_thousands(text: Str) -> Bool { Mark.all.any(mark => mark.groups_thousands_in(text)) }

pub fn Mark.is_plainly_decimal_in(self, text: Str) -> Bool {
  if @other().groups_thousands_in(text) { return not @other().could_group_thousands(text) }
  text.contains(@written)
    and not @could_group_thousands(text)
    and decimal.split(text.replace(@written, ".")) is not none
}

// The mark may be a decimal one too, as in 1,200.
pub fn Mark.could_group_thousands(self, text: Str) -> Bool {
  @groups_thousands_in(text) and text.count(@written) == 1 and not text.contains(@other().written)
}

// The text is a number if the mark stands between thousands, as in 1,200 or 1,200,000.50.
fn Mark.groups_thousands_in(self, text: Str) -> Bool {
  if not text.contains(@written) { return false }

  (whole, fraction) = text.trim_prefix("-").trim_prefix("+").cut_text(@other().written)
  groups = whole.split_text(@written)
  groups[0].parse_digits(10) is some(first)
    and 1 <= first <= 999
    and groups[1..].all(group => group.size == 3 and are_digits(group))
    and are_digits(fraction else "")
}

fn are_digits(text: Str) -> Bool { text.bytes.all(byte => byte.is_digit()) }
