import ./helpers { Digits, Zeros, outline, shown, spelled }
import ./sample

test "a mark between thousands isn't taken for a decimal mark" {
  (text, doubtful) = each(
    ("km;meters\n1,2;1.200\n3,5;3.500", "1.200"),
    ("km;meters\n1.2;1,200\n3.5;3,500", "1,200"),
    ("km\tmeters\n1,2\t1.200\n3,5\t3.500", "1.200"),
    ("trips;riders\n950;1.200", "1.200"),
  )

  expect outline(text)
    == "line 2: {doubtful} could mean 1.2 or 1200. Leave out any marks between thousands."
}

test "whichever marks a sample uses, a number that's read is the one that was meant" (
  amounts: List<(Digits, Zeros)>,
) {
  (separator, decimal_mark) = (each(",", "\t", ";"), each(".", ","))
  thousands_mark = each("", if decimal_mark == "." { "," } else { "." })
  var meant = amounts.first_items(6).map(((digits, zeros)) => digits * 10.pow(zeros))

  // Nobody could tell that a sample has the unusual mark, unless a number such as 0.5 shows it.
  if (decimal_mark == ",") != (separator == ";") { meant.push(500) }
  lines = meant.map(amount => "\nx{separator}\"{spelled(amount, decimal_mark, thousands_mark)}\"")
  found = sample.read("a{separator}b{lines.join("")}") catch _ {
    expect not thousands_mark.is_empty()
    return
  }

  for at, amount in meant {
    got = found.rows[at].cells[1].number
    if thousands_mark.is_empty() or got is not none { expect got == number.read("{amount}e-3") }
  }
}

test "three decimals are read where the sample shows that they're decimals" {
  text = each("a,b\n0.5,1.609", "a;b\n0,5;1,609", "a;b\n0.5;1.609", "a;b\n0.5;1,609\n0,5;1,609")
  expect outline(text).ends_with("#0.5|#1.609")
}

test "marks between thousands in one number show what they are in another" {
  large = each("1.200,50", "€1.200,50", "1.200.000")
  expect outline("a\tb\n{large}\t1.200").starts_with("line 2: 1.200 could mean 1.2 or 1200.")
}

const numerals: List<Text> = ["950", "1,200", "1.200", "8,5", "8.125", "4.12", "$2,400", "NA"]

const lookalikes: List<Text> = [
  "5", "6,7", "4.12", "172.217.164.110", "1,200,000", "€1.200,50", "12,5%", "",
]

const non_numbers: List<Text> = ["10.0.0.1", "1,2,3", "4.12.1", "beta", "-", "8 €"]

type Pick = Int where 0 <= it <= 7

fn first_field(text: Str) -> List<Text> {
  found = sample.read(text) catch problem { return ["line {problem.line}: {problem.message}"] }
  found.rows.map(row => shown(row.cells[0]))
}

test "a field with any text in it has no say in how another field is read" (
  drawn: List<(Pick, Pick)>,
  last: Pick,
) {
  separator = each(",", "\t", ";")
  pairs = drawn.first_items(4).map(((own, other)) => (numerals[own], lookalikes[other]))
    + [(numerals[last], each(non_numbers))]
  beside = pairs.map(((own, other)) => "\n\"{own}\"{separator}\"{other}\"")
  alone = pairs.map(((own, _)) => "\n\"{own}\"{separator}x")
  expect first_field("a{separator}b{beside.join("")}")
    == first_field("a{separator}b{alone.join("")}")
}
