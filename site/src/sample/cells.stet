// The sample's rows, and what each of their cells holds.
import ../numbers/amounts
import ../numbers/number { Number }

const missing_marks: List<Text> = [
  "", "NA", "<NA>", "NaN", "nan", "N/A", "n/a", "#N/A", "NULL", "null", ".",
]

// A row has a cell for each field, and is known to people by its line in the text.
pub data Row { line: Int, cells: List<Cell> }

pub data Cell { text: Text, number: Number? }

pub fn Cell.is_missing(self) -> Bool { missing_marks.has(@text) }

pub fn Cell.is_numeric(self) -> Bool { @number is not none or amounts.is_well_formed(@text) }
