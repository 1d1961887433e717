// A number as a spreadsheet shows it, which may have a currency sign in front or a % behind.
import decimal
import ./marks

pub table Unit | sign: Str {
  plain        | ""
  dollars      | "$"
  euros        | "€"
  pounds       | "£"
  percent      | "%"
}

// `digits` is all but the unit's sign, whether or not that makes a number.
pub data Amount { unit: Unit, digits: Text }

pub fn split(text: Str) -> Amount {
  if text.strip_suffix(Unit.percent.sign) is some(digits) {
    return Amount { unit: :percent, digits }
  }

  minus = if text.starts_with("-") { "-" } else { "" }
  for unit in [Unit.dollars, Unit.euros, Unit.pounds] {
    rest = text[minus.size..].strip_prefix(unit.sign) else continue
    return Amount { unit, digits: "{minus}{rest}" }
  }

  Amount { unit: :plain, digits: text }
}

// True of 8,5 and $1,200.50, and also of 10.0.0.1 and 1,2,3.
pub fn is_number_ignoring_marks(text: Str) -> Bool {
  decimal.split(split(text).digits.replace(",", "").replace(".", "")) is not none
}

// True if a point or a comma for the decimal mark would make it a number or an amount, as with 8,5
// and $1,200.50, but not 10.0.0.1 or 1,2,3.
pub fn is_number_with_either_mark(text: Str) -> Bool {
  digits = split(text).digits
  decimal.split(digits.replace(",", ".")) is not none or marks.groups_thousands(digits)
}

// Someone would expect a number of 8 € or 1 200, but not of a date, a range or a code such as A1.
// This only decides whether the page explains itself, and never how a value is read.
pub fn seems_meant_as_number(text: Str) -> Bool {
  first_digit = text.bytes.find_where(byte => byte.is_digit()) else return false
  not text.bytes[..first_digit].any(byte => byte is 'a'..='z' | 'A'..='Z')
    and not text.bytes[first_digit..].any(byte => byte is '-' | '/' | ':')
}

pub fn has_digit_and_unit_sign(text: Str) -> Bool {
  text.bytes.any(byte => byte.is_digit())
    and Unit.all.any(unit => unit != :plain and text.contains(unit.sign))
}
