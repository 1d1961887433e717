import ./ranks { Expected, grouped, random_panel }

// Each column is off by a different share of itself on each row, as a rounded one would be.
test "columns that are only off by rounding are matched as the exact ones would be" (seed: u32) {
  panel = random_panel(seed)
  height = panel.columns[0].size
  columns = panel.columns.map(column => some(List.filled_by(height, row => {
    F64(column[row]) * (1.0 + 1e-16 * F64(row))
  })))

  found = find(columns, panel.groups)
  for column, expected in panel.expected() {
    fit = found.get(column) else {
      expect expected == :fine
      continue
    }

    expect expected
      == if not fit.is_within_rounding {
        Expected.fine
      } else if fit.columns().size + fit.rows_used_by_effects == height {
        Expected.too_few_rows
      } else {
        Expected.made(fit.effects, fit.columns())
      }
  }
}

test "a near miss names only the fixed effects and columns that it needs" {
  groups: List<Groups> = [grouped([0, 1, 2, 0, 1, 2]), grouped([0, 0, 0, 1, 1, 1])]
  price: List<F64> = [8.0, 9.0, 12.0, 10.0, 14.0, 11.0]
  by_city = find([price, [1.0, 1.0, 1.0, 5.0, 5.01, 5.0].list()], groups)[1]
  expect not by_city.is_within_rounding and by_city.effects == [1] and by_city.columns().is_empty()
  by_price = find([price, [16.0, 18.0, 24.0, 20.0, 28.01, 22.0].list()], groups)[1]
  expect by_price.effects.is_empty() and by_price.columns() == [0]
}
