// What's found in a field with these values, beside one that has a decimal point.
fn found_among(values: [Str]) -> (List<Text>, Text?) {
  table = sample.read("a\tb{values.map(value => "\n{value}\t0.5").join("")}")
  (all_in(table, "a").values(), first_surprise(table.rows.map(row => some(row.cells[0]))))
}

test "a word takes the blame before an 8,5, for either purpose" {
  expect found_among(["1", "8,5", "free", "2"]) == (["free"], "free")
  expect found_among(["1", "8,5", "2"]) == (["8,5"], "8,5")
}

test "words are strays beside any number, but only a surprise if they're outnumbered" {
  expect found_among(["1", "2", "red", "blue"]) == (["red", "blue"], none)
  expect found_among(["red", "blue"]) == ([], none)
}

test "amounts that aren't read are a surprise, though there's no number for them to stray among" {
  expect found_among(["8 €", "9 €"]) == ([], "8 €")
}
