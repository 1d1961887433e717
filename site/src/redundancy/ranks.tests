// A slow model of what fixed effects do, from the rules in README.md. It writes every group out as
// a column, and only ever asks for a matrix's rank.
import big { Integer }
import random
import ./combination { Groups }

// The fixed effects and the columns that make a column.
pub type Expected = fine | too_few_rows | made(effects: List<Int>, columns: List<Int>)

pub data Panel { columns: List<List<Int>>, groups: List<Groups> }

fn rank(vectors: [List<Int>]) -> Int {
  var rest = vectors.map(vector => vector.map(value => Integer.from_int(value))), count = 0
  while rest.pop() is some(vector) {
    at = vector.find_where(value => not value.is_zero()) else continue
    count += 1
    rest = rest.map(
      other => List.filled_by(
        other.size,
        row => other[row].mul(vector[at]).sub(vector[row].mul(other[at])),
      )
    )
  }

  count
}

fn Panel.written_out(self, effects: [Int], columns: [Int]) -> List<List<Int>> {
  dummies = effects.flat_map(
    effect => List.filled_by(
      @groups[effect].count,
      group => @groups[effect].of_row.map(own => if own == group { 1 } else { 0 }),
    )
  )
  columns.map(column => @columns[column]) + dummies
}

fn Panel.makes(self, effects: [Int], columns: [Int], target: Int) -> Bool {
  rank(@written_out(effects, columns + [target])) == rank(@written_out(effects, columns))
}

pub fn Panel.expected(self) -> List<Expected> {
  all = List.filled_by(@groups.size, effect => effect)
  sets = List.filled_by(1 << all.size, bits => all.filter(effect => ((bits >> effect) & 1) == 1))
  var kept = List<Int>(), verdicts = List<Expected>()
  for column, values in @columns {
    if not @makes(all, kept, column) {
      kept.push(column)
      verdicts.push(:fine)
      continue
    }

    taken = kept.filter(one => not @makes(all, kept.filter(other => other != one), column))
    enough = sets.filter(set => @makes(set, taken, column)).sorted()
    named = enough.min_by(set => @written_out(set, []).size) else panic("all of them are enough")
    makes_anything = rank(@written_out(named, taken)) == values.size
    verdicts.push(if makes_anything { :too_few_rows } else { :made(named, taken) })
  }

  verdicts
}

// Numbers the groups as they first appear.
pub fn grouped(labels: [Int]) -> Groups {
  seen = Set.of(labels).keys()
  Groups { count: seen.size, of_row: labels.filter_map(label => seen.find(label)) }
}

// Each column is a sum of some of: noise, values for groups, and earlier columns.
pub fn random_panel(seed: u32) -> Panel {
  var rng = random.new(u64(seed))
  height = 1 + rng.below(10)
  groups = List.filled_by(1 + rng.below(4), _ => {
    most = 1 + rng.below(5)
    grouped(List.filled_by(height, _ => rng.below(most)))
  })

  var columns = List<List<Int>>()
  for _ in 0..5 {
    noise = if rng.below(5) < 2 { 7 } else { 1 }
    var values = List.filled_by(height, _ => rng.below(noise))
    for effect in groups {
      if rng.below(3) > 0 { continue }
      own = List.filled_by(effect.count, _ => rng.below(7) - 3)
      for row, group in effect.of_row { values[row] += own[group] }
    }

    for earlier in columns {
      times = if rng.below(3) == 0 { rng.below(5) - 2 } else { 0 }
      for row, value in earlier { values[row] += times * value }
    }

    columns.push(values)
  }

  Panel { columns, groups }
}

pub fn Panel.effect_names(self) -> List<Text> { List.filled_by(@groups.size, at => "g{at}") }

// A random panel as it would be pasted, with its columns in the fields a to e.
pub fn Panel.as_rows(self, written: fn(Int) -> Text) -> Text {
  lines = List.filled_by(@columns[0].size, row => {
    cells = @columns.map(column => written(column[row])) + @groups.map(own => "{own.of_row[row]}")
    "\n{cells.join(",")}"
  })

  "a,b,c,d,e,{@effect_names().join(",")}{lines.join("")}"
}
