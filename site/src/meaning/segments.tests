import ../model/helpers { design_of, formula_from }

// Judging by its name alone, whether a column can be other than 0 in a segment such as
// city[Boston].
fn is_switched_on(column: Str, segment: [Text]) -> Bool {
  column.split_text(":").all(part => not part.contains("[") or segment.has(part))
}

fn numbers_in(column: Str) -> Text {
  column.split_text(":").filter(part => part is "price" | "hour").join(":")
}

test "a segment's equation has each column that's on in it, times that column's numbers" (
  bits: u16,
) {
  model = design_of(formula_from(bits), city: each("Austin", "Chicago"), service: "Solo")
  names = List.filled_by(model.columns.size, column => model.name(column))
  for segment in list(model).0 {
    levels = segment.levels.map(part => model.part_name(part))
    written = segment.summands.flat_map(summand => {
      numbers = summand.variables.map(variable => model.variables[variable].label).join(":")
      summand.columns.map(column => "{names[column]} × {numbers}")
    })

    expected =
      names.filter(name => is_switched_on(name, levels)).map(name => "{name} × {numbers_in(name)}")
    expect written.sorted() == expected.sorted()
  }
}

test "there's a segment for each way to pick the levels" {
  model = design_of("service + price + city")
  (found, has_more) = list(model)
  expect not has_more
  expect found.map(segment => segment.levels.map(part => model.level_name(part)).join(" "))
    == ["Pool Austin", "Pool Boston", "Pool Chicago", "Solo Austin", "Solo Boston", "Solo Chicago"]
}
