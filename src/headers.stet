// Reads a file's header, and chooses the file's separator by it.
import csv
import ./rows { Mistake }
import ./spelling

// A file's first row, as it reads with one separator.
pub data Header {
  separator: csv.Separator,
  names: List<Text>,  // the keys of its headings, up to any failure
  failure: csv.ParseError?,
  reader: csv.Reader,  // has just read this row, and can go on to the others
}

const separators: [csv.Separator] = [',', ';', '\t', '|']

// Takes the first separator that gives the header all of `columns`. If none does, it takes the one
// that comes closest, so that the mistake that's reported is a real one. A guess settles ties.
pub fn choose(text: Str, columns: [Str]) -> Header {
  var closest = List<Header>(), best = Fit { columns_found: 0, is_readable: false }
  for separator in separators {
    header = read(text, separator)
    fit = header.fit(columns)
    if fit.columns_found == columns.size and fit.is_readable { return header }
    if fit.is_closer_than(best) {
      best = fit
      closest.clear()
    }

    if fit == best { closest.push(header) }
  }

  guess = csv.guess_separator(text)
  closest.first_where(header => header.separator == guess) else closest[0]
}

fn read(text: Str, separator: csv.Separator) -> Header {
  var reader = csv.reader(text, separator), failure: csv.ParseError? = none
  _ = reader.next() catch e { failure = e }

  // After a failed read, `row` still has the cells before the failure, so the right separator can
  // come closest despite a misplaced quote. csv doesn't document that. It's pinned by the test "a
  // misplaced quote in the header isn't taken for a missing column".
  names = reader.row.map(name => spelling.key(name))
  Header { separator, names, failure, reader }
}

data Fit { columns_found: Size, is_readable: Bool }

fn Header.fit(self, columns: [Str]) -> Fit {
  Fit { columns_found: columns.count(column => @names.has(column)), is_readable: @failure is none }
}

// The columns come first, since a wrong separator can often read a whole header as one cell.
fn Fit.is_closer_than(self, other: Fit) -> Bool {
  if @columns_found != other.columns_found { return @columns_found > other.columns_found }
  @is_readable and not other.is_readable
}

pub fn Header.position_of(self, column: Str) -> Size {
  line = @reader.line
  if @names.count(name => name == column) > 1 {
    fail Mistake { line, message: "the header has more than one column named \"{column}\"" }
  }

  @names.find(column)
    else fail Mistake { line, message: "the header has no column named \"{column}\"" }
}
