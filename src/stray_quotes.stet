// Refuses a row in which stray quotes have probably hidden another.
import csv
import ./rows { Mistake }

// Looks at the row that was last read. `row_size` is how many cells a hidden row would have.
pub fn check(reader: csv.Reader, separator: csv.Separator, row_size: Size) {
  if reader.row.any(cell => hides_a_row(cell, separator, row_size)) {
    fail Mistake { line: reader.line, message: "a quote isn't closed until a later row" }
  }
}

// Two stray quotes, such as ditto marks, make one cell of all that's between them. That has a line
// break and a row's worth of separators. So may a description, but there a space follows most.
fn hides_a_row(cell: Str, separator: csv.Separator, row_size: Size) -> Bool {
  if not cell.has('\n') { return false }
  parts = cell.split(separator).list()
  parts.size >= row_size and 2 * parts.count(part => part.starts_with(" ")) < parts.size
}
