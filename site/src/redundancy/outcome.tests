import ./helpers { checked }

table Value | written: Str {
  positive  | "4"
  zero      | "0"
  word      | "many"
  blank     | ""
  marked    | "NA"
}

fn Value.is_missing(self) -> Bool { self is :blank | :marked }

fn Value.is_number(self) -> Bool { self is :positive | :zero }

test "the rows that are checked are those that a fit would keep" (
  first: (Value, Value, Value),
  others: List<(Value, Value, Value)>,
) {
  rows = [first].list() + others.first_items(4)
  outcome = each("y", "factor(y)", "log(y)", "y / z", "I(y == 'many')", "y:z", "y + w", ".", "")
  is_given = match outcome {
    "y + w" | "." | "" => false
    "y / z" | "y:z" => rows.any(((y, z, _)) => not y.is_missing() and not z.is_missing())
    else => rows.any(((y, _, _)) => not y.is_missing())
  }

  var text = "id,y,z,x", dropped = List<Int>()
  for at, (y, z, x) in rows {
    text.add("\n{at},{y.written},{z.written},{x.written}")
    has_outcome = match outcome {
      "y" if rows.any(((other, _, _)) => other.is_number()) => y.is_number()
      "log(y)" => y == :positive
      "y / z" => y.is_number() and z == :positive
      "y:z" => not y.is_missing() and not z.is_missing()
      else => not y.is_missing()
    }

    if x.is_missing() or (is_given and not has_outcome) { dropped.push(at + 2) }
  }

  // With an intercept, an x that has one level would have no column, and so not be needed.
  match checked("{outcome} ~ 0 + x", text) {
    :incomplete(holes) => expect holes.map(hole => hole.line) == dropped
    :done(_) => expect dropped.is_empty()
    else => panic("the sample has rows, and has x")
  }
}

table Style | amounts: Str       | separator: Str {
  whole     | "4 -12 0"          | ","
  points    | "8.5 1e-3 7"       | ","
  commas    | "8,5 7,25 3"       | "\t"
  european  | "8,5 7,25 3"       | ";"
  dollars   | "$8.50 -$2 $7"     | ","
  units     | "$8 €9 12%"        | ","
  thousands | "1,200 12,000 950" | "\t"
}

const words: List<Text> = ["None", "#DIV/0!", "Inf", "-", "TRUE", "2o", "8 €", "1,2,3", "10.0.0.1"]

type Place = Int where 0 <= it <= 8
type Written = amount(Place) | word(Place)

test "however an outcome's numbers are written, its holes are just the words among them" (
  first: Written,
  others: List<Written>,
  style: Style,
) {
  outcomes = [first].list() + others.first_items(5)
  var text = "x{style.separator}y", strays = List<(Int, Text)>()
  for at, outcome in outcomes {
    value = match outcome {
      :amount(place) => style.amounts.words().list()[place % 3]
      :word(place) => words[place][..]
    }

    text.add("\n{at}{style.separator}\"{value}\"")
    if outcome is :word(_) { strays.push((at + 2, "{value}")) }
  }

  expect checked("factor(y) ~ x", text) is :done(_)
  check = checked(each("y ~ x", "I(y) ~ x", "(y) ~ 1 | x"), text)
  if 0 < strays.size < outcomes.size {
    :incomplete(holes) = check else panic("the check wasn't stopped by a hole")
    expect holes.map(hole => (hole.line, "{hole.stray else ""}")) == strays
  } else {
    expect check is :done(_) or (style == :thousands and check is :marked_thousands(_, _, _))
  }
}

test "text is named in an outcome that's worked out, and 8,5 is text beside decimal points" {
  expect checked("log(y) ~ x", "y,x\n4,1\nInf,2\n0,3") == :incomplete([
    Hole { line: 3, name: "log(y)", stray: "Inf" },
    Hole { line: 4, name: "log(y)" },
  ])
  expect checked("y ~ x", "y\tx\n4\t1.5\n8,5\t2\n1,200\t3")
    == :incomplete([Hole { line: 3, name: "y", stray: "8,5" }])
}
