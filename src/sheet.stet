// Reads the CSV files that an appraiser saves from a spreadsheet.
import csv
import ./rows { Mistake, Row }
import ./spelling
import ./stray_quotes

// Passes on each row that isn't blank before it reads the next, so that the first mistake is the
// one that's reported. Every one of `columns` has to be in the header, even one whose cells may be
// blank, so that a misspelled heading can't pass for a column with nothing in it.
pub fn each_row(text: Str, columns: [Str], handle: fn(Row) fails Mistake) {
  read_rows(text, columns, handle) catch csv.ParseError(e) {
    fail Mistake { line: e.line, message: "{e.kind.message()}" }
  }
}

// This doesn't use csv.named_reader, which refuses a repeated heading even if it isn't wanted.
fn read_rows(text: Str, columns: [Str], handle: fn(Row) fails Mistake) {
  separator = find_separator(text, columns)
  var reader = csv.reader(text, separator)
  header: List<Text> = if reader.next() { reader.row.map(name => spelling.key(name)) } else { [] }

  // A hidden row would have at least the wanted columns. By the header's size alone, a title of two
  // lines in one cell would be blamed on a stray quote, when the mistake is that it has no columns.
  stray_quotes.check(reader, separator, max(header.size, columns.size))
  positions = columns.map(column => find_column(header, column, reader.line))
  while reader.next() {
    if reader.row.size != header.size {
      fail csv.ParseError { line: reader.line, kind: :wrong_cell_count }
    }

    stray_quotes.check(reader, separator, header.size)
    var cells = Map<Text, Text>()
    for i, column in columns { cells[column] = spelling.tidy(reader.row[positions[i]]) }
    if cells.any((_, cell) => not cell.is_empty()) { handle(Row(reader.line, cells)) }
  }
}

const separators: [csv.Separator] = [',', ';', '\t', '|']

// Returns the first separator that gives the header all of `columns`. If none does, it returns the
// one that comes closest, so that the mistake that's reported is a real one. A guess settles ties.
fn find_separator(text: Str, columns: [Str]) -> csv.Separator {
  for separator in separators {
    if header_fit(text, separator, columns) == (columns.size, true) { return separator }
  }

  candidates: List<csv.Separator> = [csv.guess_separator(text)] + separators
  candidates.max_by(separator => header_fit(text, separator, columns))
    else panic("there are separators to choose from")
}

// Returns how many of `columns` the header has, as far as it can be read, and whether it all can.
fn header_fit(text: Str, separator: csv.Separator, columns: [Str]) -> (Int, Bool) {
  var reader = csv.reader(text, separator)
  is_readable = reader.next() catch _ { false }
  header = reader.row.map(name => spelling.key(name))
  (columns.count(column => header.has(column)), is_readable)
}

fn find_column(header: [Text], column: Str, line: Int) -> Size {
  if header.count(name => name == column) > 1 {
    fail Mistake { line, message: "the header has more than one column named \"{column}\"" }
  }

  header.find(column)
    else fail Mistake { line, message: "the header has no column named \"{column}\"" }
}
