import ./helpers { design_of }

fn groups_in(effect: Str, rows: Str) -> List<Text> {
  found = design_of("y ~ 1 | {effect}", rows: rows, city: "Boston").groupings[0]
  found.of_row.map(own => own.map(group => "{group}: {found.group_name(group)}") else "none")
}

test "numbers are groups, and 8 is 8.0" {
  expect groups_in(each("a", "factor(a)"), "a\n8\n1\n8.0\nNA") == ["0: 8", "1: 1", "0: 8", "none"]
}

test "there's a group for each combination in the sample, even if two of them read alike" {
  rows = "city\tb\nx, y\tz\nx\ty, z\nx\tz\nx\t\nx\tz"
  expect groups_in("city^b", rows) == ["0: x, y, z", "1: x, y, z", "2: x, z", "none", "2: x, z"]
}
