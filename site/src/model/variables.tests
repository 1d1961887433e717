import ../formula/parser
import ../sample/grid

const rides = "price,city,hour\n10,boston,17\n0,Chicago,8\n2.5,Austin,8.0\nNA,Austin,9"

fn described(text: Str, rows: Str = rides, choice: Choice = Choice {}) -> Variable {
  describe(parser.parse(text).predictors, sample.read(rows), choice)
}

fn values(text: Str) -> Text {
  described(text).cells.map(cell => cell?.text else "?").join(" ")
}

test "text makes a category, whose baseline is first in the alphabet" {
  city = described("city", choice: Choice { is_category: false, levels: "x, y" })
  expect city.category?.levels == ["Austin", "boston", "Chicago"]
  expect city.category?.baseline == 0 and not city.can_switch
}

test "numbers can be made a category, in order of size" {
  expect described("hour").category is none
  expect described("factor(hour)").category?.levels == ["8", "9", "17"]
  expect described("hour", choice: Choice { is_category: true }).category?.levels
    == ["8", "9", "17"]
}

test "a chosen baseline is used for as long as it's a level" {
  expect described("city", choice: Choice { baseline: "Chicago" }).category?.baseline == 2
  expect described("city", choice: Choice { baseline: "Denver" }).category?.baseline == 0
}

test "with no rows, the name is the hint, and the person has the last word" {
  expect described("pickup_zone", rows: "").category?.levels == ["A", "B", "C"]
  expect described("is_raining", rows: "").category?.levels == ["no", "yes"]
  expect described("zone_population", rows: "").category is none
  expect described("city", rows: "", choice: Choice { is_category: false }).category is none
  typed = described("city", rows: "", choice: Choice { levels: "Rome, Oslo,, Rome" })
  expect typed.category?.levels == ["Rome", "Oslo"]
}

test "calls are worked out for each row that has an answer" {
  expect values("I(price^2 - hour)") == "83 -8 -1.75 ?"
  expect values("I(hour / price)") == "1.7 ? 3.2 ?"
  expect values("abs(-2 * price + 1)") == "19 1 4 ?"
  expect values("log2(hour - 9)") == "3 ? ? ?"
}

test "a comparison is a category of FALSE and TRUE" {
  expect values("I(hour >= 9)") == "TRUE FALSE FALSE TRUE"
  expect values("I(hour <= 9)") == "FALSE TRUE TRUE TRUE"
  expect values("I(hour < 9)") == "FALSE TRUE TRUE FALSE"
  expect values("I(hour == 9)") == "FALSE FALSE FALSE TRUE"
  expect values("I(hour != 9)") == "TRUE TRUE TRUE FALSE"
  expect values("I(hour > 9)") == "TRUE FALSE FALSE FALSE"
  expect values("I(city != 'Austin')") == "TRUE TRUE FALSE FALSE"
  expect described("I(hour > 99)").category?.levels == ["FALSE", "TRUE"]
}

test "a typo among numbers is noticed" {
  expect described("a", rows: "a\n1\n2\n3o").stray_text() == "3o"
  expect described("city").stray_text() is none
}

test "the baseline is first in the alphabet among digits and accents too" {
  expect described("seats", rows: "seats\n1\n2\n3+").category?.levels == ["1", "2", "3+"]
  expect described("town", rows: "town\nBilbao\nÁvila").category?.levels == ["Ávila", "Bilbao"]
}

const words_in_order: List<Text> = [
  "1", "10", "2", "3+", "Aalborg", "Austin", "austin", "Ávila", "bilbao", "Évry", "Łódź", "Lyon",
  "Östersund", "Oxford", "São Paulo", "Seattle", "Zurich",
]

const numbers_in_order: List<Text> = ["-10", "-2", "0", "0.5", "2", "10", "100"]

test "levels go by the alphabet, or by size if all are numbers, however the rows are ordered" (
  picks: List<u8>,
) {
  in_order = each(words_in_order, numbers_in_order)

  // The last of each list is always there, so that the words are never all digits.
  texts = picks.first_items(grid.max_rows - 1).map(pick => in_order[Int(pick) % in_order.size])
    + [in_order[in_order.size - 1]]
  kind = described("factor(a)", rows: "a\n{texts.join("\n")}").category
  expect kind?.levels == in_order.filter(level => texts.has(level)) and kind?.baseline == 0
}
