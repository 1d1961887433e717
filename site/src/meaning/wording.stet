// Says in words what a coefficient means. Nothing here is stored, and each baseline's name is
// looked up as the sentence is made, so no sentence can be left with an old one.
import ./prose { Prose, fill, listed, word }
import ./reading { Comparison, Reading }
import ../formula/syntax { Node }
import ../model/design { Design }
import ../model/layout { Part }
import ../numbers/number

pub data Explanation { title: Text, sentence: Prose, tips: List<Prose> = [] }

pub fn explain(design: Design, found: Reading) -> Explanation {
  plain = without_effects(design, found)
  if not design.expansion.has_effects() { return plain }
  names = listed(design.groupings.map(own => word(own.label, :variable)))
  noun = word(if design.groupings.size == 1 { "fixed effect" } else { "fixed effects" }, :plain)
  Explanation {
    ..plain,
    sentence: fill("_ This is net of the _ _.", [plain.sentence, names, noun]),
  }
}

fn without_effects(design: Design, found: Reading) -> Explanation {
  match found {
    :comparison(comparison) => Explanation {
      title: title_of(comparison),
      sentence: fill("___.", [
        measure(design, comparison.moves),
        conditions(design, comparison),
        held(design, comparison),
      ]),
      tips: tips_for(design, comparison),
    }
    :slope_at_zero(variable) => Explanation {
      title: "Slope at zero",
      sentence: fill("The slope of _ on _ where that is 0. Elsewhere, its square bends the line.", [
        outcome(design),
        name(design, variable),
      ]),
    }
    :curvature(variable) => Explanation {
      title: "Curvature",
      sentence: fill("Half of how much the slope of _ rises with each extra unit of _.", [
        outcome(design),
        name(design, variable),
      ]),
    }
    :linked(variable, other) => Explanation {
      title: "Part of a joint effect",
      sentence: fill(
        "It can't be read alone: _ and _ share their data, so read their coefficients together.",
        [label(design, variable), label(design, other)],
      ),
    }
    :overlapping(column) => Explanation {
      title: "No meaning alone",
      sentence: fill("It isn't a comparison by itself, because _ covers the same ground.", [
        word(design.name(column), :variable),
      ]),
    }
    :overlapping_effects => Explanation {
      title: "No meaning alone",
      sentence: fill(
        "It isn't a comparison by itself, because fixed effects set the starting points.",
        [],
      ),
    }
  }
}

pub fn allowance(design: Design, effect: Int) -> Prose {
  fields = design.groupings[effect].fields.map(field => word(field.label, :variable))
  group = if fields is [only] { only } else { fill("combination of _", [listed(fields)]) }
  fill(
    "Each _ gets its own starting point for _. That allows for anything, measured or not, that's the same throughout such a group.",
    [group, outcome(design)],
  )
}

// Says what the column holds.
pub fn recipe(design: Design, column: Int) -> Prose {
  parts = design.columns[column].parts
  factors =
    parts.filter(part => part.role == :amount).map(part => design.variables[part.variable].label)
  product = word(if factors.is_empty() { "1" } else { factors.join(" × ") }, :plain)
  tests = parts.filter(part => part.role != :amount).map(part => membership(design, part))
  if tests.is_empty() { return fill("The column holds _ on every row.", [product]) }
  fill("The column holds _ where _, and 0 elsewhere.", [product, listed(tests)])
}

pub fn segment_name(design: Design, levels: [Part]) -> Prose {
  if levels.is_empty() { return word("Every row", :plain) }
  listed(levels.map(part => {
    is_baseline =
      design.has_baseline(part.variable) and part.level() == design.category(part.variable).baseline
    if is_baseline { pin(design, part.variable) } else { membership(design, part) }
  }))
}

fn title_of(comparison: Comparison) -> Text {
  slopes = comparison.moves.count(move => move.role == :amount)
  match (slopes, comparison.moves.size - slopes) {
    (0, 0) => if comparison.segment.is_empty() {
      "Starting point"
    } else {
      "Group's starting point"
    }
    (1, 0) => "Slope"
    (0, 1) => "Gap from the baseline"
    (1, 1) => "Difference in slopes"
    (0, 2) => "Difference in differences"
    (2, 0) => "Change in slope"
    else => "{comparison.moves.size}-way interaction"
  }
}

// The last move is the one that the sentence makes, and the others say what it's made to.
fn measure(design: Design, moves: [Part]) -> Prose {
  last = moves.last() else return fill("The expected value of _", [outcome(design)])
  fill("How much higher _ is _", [quantity(design, moves[..moves.size - 1]), step(design, last)])
}

fn quantity(design: Design, moves: [Part]) -> Prose {
  axes = listed(moves.map(move => axis(design, move)))
  match moves {
    [] => fill("expected _", [outcome(design)])
    [only] if only.role == :amount => fill("the slope of _ on _", [outcome(design), axes])
    [_] => fill("the gap in _ by _", [outcome(design), axes])
    else => fill("the interaction of _", [axes])
  }
}

fn axis(design: Design, move: Part) -> Prose {
  subject = name(design, move.variable)
  if move.role == :amount { return subject }
  fill("_ (_ minus _)", [subject, level(design, move), baseline(design, move.variable)])
}

fn step(design: Design, move: Part) -> Prose {
  subject = name(design, move.variable)
  if move.role == :amount { return fill("for each extra unit of _", [subject]) }
  fill("when _ is _ rather than _", [subject, level(design, move), baseline(design, move.variable)])
}

fn conditions(design: Design, comparison: Comparison) -> Prose {
  levels = comparison.segment.map(part => membership(design, part))
  all = levels + spoken_pins(design, comparison).map(variable => pin(design, variable))
  if all.is_empty() { return Prose {} }
  fill(if comparison.moves.is_empty() { " where _" } else { ", where _" }, [listed(all)])
}

fn membership(design: Design, part: Part) -> Prose {
  fill("_ is _", [name(design, part.variable), level(design, part)])
}

// Once price is 0, it goes without saying that its square is.
fn spoken_pins(design: Design, comparison: Comparison) -> List<Int> {
  numbers = comparison.pinned.filter(variable => design.variables[variable].category is none)
  comparison.pinned.filter(
    variable => not numbers.has(variable)
      or not numbers.any(root => reading.is_square_of(design, variable, root))
  )
}

fn pin(design: Design, variable: Int) -> Prose {
  if design.variables[variable].category is none { return fill("_ is 0", [name(design, variable)]) }
  fill("_ is _", [name(design, variable), baseline(design, variable)])
}

fn held(design: Design, comparison: Comparison) -> Prose {
  if comparison.held.is_empty() { return Prose {} }
  fill(", holding _ fixed", [listed(comparison.held.map(variable => name(design, variable)))])
}

fn tips_for(design: Design, comparison: Comparison) -> List<Prose> {
  pins = spoken_pins(design, comparison)
  fixed = pins + comparison.segment.map(part => part.variable)
  [
    percent_tip(design, comparison.moves),
    clash_tip(design, fixed),
    range_tip(design, pins),
  ].filter_map(tip => tip)
}

fn percent_tip(design: Design, moves: [Part]) -> Prose? {
  [move] = moves else return none
  cause = if move.role == :amount {
    logged(design.variables[move.variable].subject())
  } else {
    none
  }

  effect = if design.expansion.response is some(response) { logged(response) } else { none }
  match (cause, effect) {
    (some(x), some(y)) => fill("An elasticity: 1% more _ goes with about β% more _.", [x, y])
    (some(x), none) => fill("So 1% more _ goes with about β/100 more _.", [x, outcome(design)])
    (none, some(y)) => fill("If β is small, that's about 100·β% more _.", [y])
    (none, none) => none
  }
}

fn logged(node: Node) -> Prose? {
  :call(:log, argument) = node.shape else return none
  word(argument.label(), :variable)
}

fn clash_tip(design: Design, fixed: [Int]) -> Prose? {
  linked =
    fixed.filter(variable => reading.linked_to(design, variable).any(other => fixed.has(other)))
  if linked.is_empty() { return none }
  fill("That point may not exist, since _ share their data.", [
    listed(linked.map(variable => label(design, variable))),
  ])
}

fn range_tip(design: Design, pins: [Int]) -> Prose? {
  far_from_zero = pins.filter_map(variable => range_without_zero(design, variable))
  if far_from_zero.is_empty() { return none }
  fill("0 is outside the sample's range of _.", [listed(far_from_zero)])
}

fn range_without_zero(design: Design, variable: Int) -> Prose? {
  if design.variables[variable].category is not none { return none }
  (least, most) = try design.variables[variable].range()
  if not number.whole(0).is_less_than(least) and not most.is_negative() { return none }
  fill("_ (_)", [
    name(design, variable),
    word("{least.short_text()} to {most.short_text()}", :plain),
  ])
}

fn outcome(design: Design) -> Prose { word(design.outcome(), :variable) }

fn name(design: Design, variable: Int) -> Prose {
  word(design.variables[variable].subject().label(), :variable, variable: variable)
}

fn label(design: Design, variable: Int) -> Prose {
  word(design.variables[variable].label, :variable, variable: variable)
}

fn level(design: Design, part: Part) -> Prose {
  word(design.level_name(part), :level, variable: part.variable)
}

fn baseline(design: Design, variable: Int) -> Prose {
  word(design.category(variable).baseline_name(), :baseline, variable: variable)
}
