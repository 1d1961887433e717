// Compares the expansion with a plain definition of R's rules, which shares no code with it.
import random
import ./expansion

// Of two signs, R applies the one with the higher rank first.
table Sign | written: Str | rank: Int {
  plus     | "+"          | 1
  minus    | "-"          | 1
  star     | "*"          | 2
  slash    | "/"          | 2
  within   | "%in%"       | 3
  colon    | ":"          | 4
}

const power_rank = 5

type Tree = letter(Text) | one | zero | brackets(Tree) | power(Tree, Int) | pair(Tree, Sign, Tree)

// Uses brackets only where the tree has them or R needs them, so the parser is tested too.
fn written(tree: Tree, least_rank: Int = 0) -> Text {
  (text, rank): (Text, Int) = match tree {
    :letter(name) => return name
    :one => return "1"
    :zero => return "0"
    :brackets(inner) => return "({written(inner)})"
    :power(base, count) => ("{written(base, least_rank: power_rank + 1)}^{count}", power_rank)
    :pair(left, sign, right) => {
      before = written(left, least_rank: sign.rank)
      ("{before} {sign.written} {written(right, least_rank: sign.rank + 1)}", sign.rank)
    }
  }

  if rank < least_rank { "({text})" } else { text }
}

// Here a term is its letters, in the order of the alphabet.
fn merged(terms: [Text]) -> Text {
  ["a", "b", "c", "d", "e"].filter(letter => terms.any(term => term.contains(letter))).join("")
}

fn crossed(left: [Text], right: [Text]) -> List<Text> {
  left.flat_map(first => right.map(second => merged([first, second])))
}

// The terms other than the intercept, in the order that R makes them.
fn terms_by_r(tree: Tree) -> List<Text> {
  with_repeats: List<Text> = match tree {
    :letter(name) => [name]
    :one | :zero => []
    :brackets(inner) => terms_by_r(inner)
    :power(base, 1) => terms_by_r(base)
    :power(base, count) => crossed(terms_by_r(base), terms_by_r(:power(base, count - 1)))
    :pair(first, sign, second) => {
      (left, right) = (terms_by_r(first), terms_by_r(second))
      match sign {
        :plus => left + right
        :minus => left.filter(term => not right.has(term))
        :star => left + right + crossed(left, right)
        :slash => left + crossed([merged(left)], right)
        :within => crossed(left, [merged(right)])
        :colon => crossed(left, right)
      }
    }
  }

  Set.of(with_repeats).keys()
}

// What the last 0 or 1 says about the intercept, where each minus sign reverses it.
fn intercept_by_r(tree: Tree) -> Bool? {
  match tree {
    :letter(_) => none
    :one => true
    :zero => false
    :brackets(inner) | :power(inner, _) => intercept_by_r(inner)
    :pair(left, sign, right) => {
      last_word = intercept_by_r(right) else return intercept_by_r(left)
      last_word != (sign == :minus)
    }
  }
}

// The page takes a 0 or a 1 only where it's added, or is subtracted by itself.
fn is_unpacked(tree: Tree) -> Bool {
  match tree {
    :one | :zero => true
    :brackets(inner) | :pair(inner, :minus, :one | :zero) => is_unpacked(inner)
    :pair(left, :plus, right) => is_unpacked(left) and is_unpacked(right)
    :pair(left, :minus, right) => is_unpacked(left) and intercept_by_r(right) is none
    else => intercept_by_r(tree) is none
  }
}

fn by_r(tree: Tree) -> Text {
  if not is_unpacked(tree) {
    return "Only 0 or 1 can stand alone, for the intercept. Arithmetic goes inside I()."
  }

  intercept: List<Text> = if intercept_by_r(tree) == false { [] } else { ["1"] }
  (intercept + terms_by_r(tree).sorted_by(term => term.size)).join(" ")
}

fn by_page(formula: Str) -> Text {
  found = expansion.expand(formula, []) catch mistake { return mistake.message }
  names = found.terms.list.map(term => found.label(term).replace("(Intercept)", "1"))
  names.map(name => name.split_text(":").sorted().join("")).join(" ")
}

fn expect_same_terms(tree: Tree) {
  formula = "y ~ {written(tree)}"
  expect "{formula} has {by_page(formula)}" == "{formula} has {by_r(tree)}"
}

fn every_tree(leaves: Int) -> List<Tree> {
  if leaves == 1 {
    return [:letter("a"), :letter("b"), :letter("c"), :one, :zero]
  }

  var trees = List<Tree>()
  for on_left in 1..leaves {
    for left in every_tree(on_left) {
      for right in every_tree(leaves - on_left) {
        trees.extend(Sign.all.map(sign => Tree.pair(left, sign, right)))
      }
    }
  }

  trees
}

test "every formula with up to two signs expands by R's rules" {
  for tree in every_tree(each(1..=3)) { expect_same_terms(tree) }
}

// Only sums get a 0 or a 1, since otherwise most large formulas would be refused.
fn random_tree(edit dice: random.Rng, leaves: Int, is_summand: Bool) -> Tree {
  roll = dice.below(10)
  if roll == 0 { return :brackets(random_tree(edit dice, leaves, is_summand)) }
  if leaves == 1 and is_summand and roll <= 2 {
    return if roll == 1 { :one } else { :zero }
  }

  if leaves == 1 { return :letter(["a", "b", "c", "d", "e"][dice.below(5)]) }
  if roll == 1 {
    return :power(random_tree(edit dice, leaves, false), 2 + dice.below(4))
  }

  sign = if roll <= 4 { Sign.plus } else { Sign.all[dice.below(Sign.all.size)] }
  is_sum = is_summand and sign is :plus | :minus
  on_left = 1 + dice.below(leaves - 1)
  left = random_tree(edit dice, on_left, is_sum)
  :pair(left, sign, random_tree(edit dice, leaves - on_left, is_sum))
}

test "nested mixes of every sign expand by R's rules, in R's order" (seed: u64) {
  var dice = random.new(seed)
  for leaves in 3..=12 { expect_same_terms(random_tree(edit dice, leaves, true)) }
}
