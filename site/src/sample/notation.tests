import ./helpers { Digits, Zeros, outline, spelled }
import ./sample

table Style | before: Str | after: Str {
  bare      | ""          | ""
  dollars   | "$"         | ""
  euros     | "€"         | ""
  pounds    | "£"         | ""
  percent   | ""          | "%"
}

fn Style.around(self, digits: Str, is_minus_first: Bool) -> Text {
  if is_minus_first and digits.starts_with("-") { return "-{@before}{digits[1..]}{@after}" }
  "{@before}{digits}{@after}"
}

test "amounts in one unit are read as they were written, with every separator and mark" (
  amounts: List<(Digits, Zeros, Bool)>,
  style: Style,
) {
  (separator, decimal_mark) = (each(",", "\t", ";", " "), each(".", ","))
  quote = if separator == "," { "\"" } else { "" }

  // The first amount shows which mark is the decimal one.
  half: (Digits, Zeros, Bool) = (5, 2, false)
  meant = [half].list() + amounts.first_items(6)
  var text = "a{separator}b\nx{separator}NA", expected = "a|b / x|?"
  for (digits, zeros, is_minus_first) in meant {
    amount = digits * 10.pow(zeros)
    cell = style.around(spelled(amount, decimal_mark, ""), is_minus_first)
    text.add("\nx{separator}{quote}{cell}{quote}")
    expected.add(" / x|#{spelled(amount, ".", "")}")
  }

  expect outline(text) == expected
}

test "amounts in different units are never read as one field of numbers" {
  (one, other) = (each(Style.all), each(Style.all))
  found = sample.read("a\n{one.around("8", false)}\nNA\n{other.around("-9", each(false, true))}")
  expect [0, 2].all(at => found.rows[at].cells[0].number is not none) == (one == other)
}
