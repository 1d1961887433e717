// What a card says about how one of a variable's fields was read.
import ../model/variables { Variable }
import ../numbers/amounts
import ../numbers/marks { Mark }
import ../sample/sample { Sample }

pub fn on_notation(variable: Variable, field: Str, table: Sample) -> Text? {
  match table.notation(field) {
    :plain => {
      stray = try variable.stray_text()
      has_decimal_comma = Mark.comma.is_plainly_decimal_in(amounts.split(stray).digits)
      aside = if has_decimal_comma { " in a sample that has decimal points" } else { "" }
      "It's a category because “{stray}” isn't a number{aside}."
    }
    :signed(unit, example) => {
      value = (try example.number).full_text()
      "The {unit.sign} is left off, so {example.text} is read as {value}."
    }
    :mixed(one, other) => {
      is_field = variables.is_field(variable.node)
      effect = if is_field { "It's a category" } else { "{field} isn't a number" }
      "{effect} because “{one}” and “{other}” aren't in the same unit."
    }
    // Where this matters, it stops the check, and the summary says so.
    :marked_thousands(_, _) => none
  }
}

pub fn on_decimal_mark(variable: Variable, field: Str, table: Sample) -> Text? {
  example = try variable.guessed_decimal(field, table)
  reason = "the sample seems to have decimal {(try table.guessed_mark).name}s"
  "{example.text} is read as {(try example.number).full_text()}, because {reason}."
}
