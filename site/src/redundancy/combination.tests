import ../numbers/number

fn integers(values: [Int]) -> List<Integer> { values.map(value => Integer.from_int(value)) }

// Whether the second column is (4 × the first + the two fixed effects' values) / 2.
fn holds(city: [Int], week: [Int], week_effect: Int = 1) -> Bool {
  rows = [[1, 3], [2, 8], [5, 13], [7, 20]].map(row => row.map(number.whole))
  groups = [Groups { count: 2, of_row: [0, 0, 1, 1] }, Groups { count: 2, of_row: [0, 1, 0, 1] }]
  proposal = Combination {
    multiples: [Multiple { column: 0, times: Integer.from_int(4) }],
    divisor: Integer.from_int(2),
    effects: [
      GroupValues { effect: 0, values: integers(city) },
      GroupValues { effect: week_effect, values: integers(week) },
    ],
  }

  proposal.check(1, rows, groups)
}

test "any values for the groups will do, so long as they add up on every row" {
  expect holds([2, 6], [0, 6]) and holds([0, 4], [2, 8])
  expect not holds([2, 7], [0, 6]) and not holds([2, 6], [6, 0])
}

test "a group without a value, or a fixed effect that isn't there, isn't taken for 0" {
  expect not holds([8, 12], [-6]) and not holds([2, 6], [0, 6], week_effect: 2)
}
