// Reads the CSV files that an appraiser saves from a spreadsheet.
import csv
import ./headers
import ./rows { Mistake, Row }
import ./spelling
import ./stray_quotes

// Passes on each row that isn't blank before it reads the next, so that the first mistake is the
// one that's reported. Every one of `columns` has to be in the header, even one whose cells may be
// blank, so that a misspelled heading can't pass for a column with nothing in it.
pub fn each_row(text: Str, columns: [Str], handle: fn(Row) fails Mistake) {
  read_rows(text, columns, handle) catch csv.ParseError(e) {
    fail Mistake { line: e.line, message: "{e.kind.message()}" }
  }
}

// This doesn't use csv.named_reader, which refuses a repeated heading even if it isn't wanted.
fn read_rows(text: Str, columns: [Str], handle: fn(Row) fails Mistake) {
  header = headers.choose(text, columns)
  if header.failure is some(failure) { fail failure }
  var reader = copy header.reader

  // A hidden row would have at least the wanted columns. By the header's size alone, a title of two
  // lines in one cell would be blamed on a stray quote, when the mistake is that it has no columns.
  stray_quotes.check(reader, header.separator, max(header.names.size, columns.size))
  positions = columns.map(column => header.position_of(column))
  while reader.next() {
    if reader.row.size != header.names.size {
      fail csv.ParseError { line: reader.line, kind: :wrong_cell_count }
    }

    stray_quotes.check(reader, header.separator, header.names.size)
    var cells = Map<Text, Text>()
    for i, column in columns {
      cells[column] = spelling.normalize_spaces(reader.row[positions[i]])
    }

    if cells.any((_, cell) => not cell.is_empty()) { handle(Row(reader.line, cells)) }
  }
}
