// The sample's rows, and what each of their cells holds.
import ../numbers/amounts
import ../numbers/number { Number }

const missing_marks: List<Text> = [
  "", "NA", "<NA>", "NaN", "nan", "N/A", "n/a", "#N/A", "NULL", "null", ".",
]

// A row has a cell for each field, and is known to people by its line in the text.
pub data Row { line: Int, cells: List<Cell> }

// A cell that has no number, and isn't missing, is text.
pub data Cell { text: Text, number: Number? }

pub type Content =
  | missing
  | number
  // Text that's written as a number or an amount, such as 1,200, or 8,5 beside decimal points.
  | unread_number
  // Any other text, such as None, 8 € or 10.0.0.1.
  | word

pub fn Cell.is_missing(self) -> Bool { missing_marks.has(@text) }

pub fn Cell.content(self) -> Content {
  if @is_missing() { return :missing }
  if @number is not none { return :number }
  if amounts.is_number_with_either_mark(@text) { :unread_number } else { :word }
}
