// A category's levels, and the one that the others are measured against. This is the only place
// where a baseline is kept, so everything that mentions one has to look it up here.

pub type Category { pub readonly levels: List<Text>, pub readonly baseline: Int }
  claim 0 <= @baseline < @levels.size
  claim @levels.all_distinct(level => level)

// As in R, the baseline is the first level unless another has been chosen.
pub fn Category.new(take levels: List<Text>, chosen: Str) -> Category {
  require not levels.is_empty()
  proved require levels.all_distinct(level => level)
  claim result.levels == levels
  claim if levels.has(chosen) {
    result.levels[result.baseline] == chosen
  } else {
    result.baseline == 0
  }

  baseline = levels.find(chosen) else 0
  Category { levels, baseline }
}

pub fn Category.baseline_name(self) -> Str { @levels[@baseline] }

// The levels that get a yes-or-no column when they're measured against the baseline.
pub fn Category.compared_levels(self) -> List<Int> {
  claim every level: Int {
    result.has(level) == (0 <= level < @levels.size and level != @baseline)
  }

  claim result.size == @levels.size - 1
  claim result.all_distinct(level => level)

  var compared = List<Int>()
  for level in 0..@levels.size {
    invariant compared.size == if level > @baseline { level - 1 } else { level }

    if level != @baseline { compared.push(level) }
  }

  compared
}
