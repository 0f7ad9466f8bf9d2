import ./samples { mistake_in }
import ./sheet { read_a_and_b, rows_in }

const realistic_rows: [Str] = [
  "A1,2026-03-05,Ashby,sold,5,GBP,total,A0,Oak chest",
  "A1,,,withdrawn,,,,,",
  "Ashby,gbp,,0,25,from its website",
  "2026-03-02,GBP,USD,1.3,from the bank",
]

test "stray quotes on two rows are a mistake, wherever they are" {
  cells = realistic_rows[each(0..4)].split(',').map(cell => Text(cell))
  separator = each(",", "\t")
  header = List.filled_by(cells.size, at => "c{at}")
  var upper = copy cells, lower = copy cells
  (opening, closing) = each(("\"", "\""), ("\"Oak", "36\""))
  upper[each(0..cells.size)] = opening
  lower[each(0..cells.size)] = closing
  lines: List<List<Text>> = if each(false, true) { [upper, lower] } else { [upper, cells, lower] }
  text = ([header] + lines).map(line => line.join(separator)).join(each("\n", "\r\n\r\n"))
  expect rows_in(text, header.map(name => name[..])) fails Mistake { .. }
}

test "quotes that would be refused for hiding a row are refused in the header too" {
  cells = realistic_rows[each(0..4)].split(',').map(cell => Text(cell))
  separator = each(",", ";", "\t", "|")
  header = List.filled_by(cells.size, at => "c{at}")
  var upper = copy header, lower = copy cells
  at = each(0..cells.size)
  (upper[at], lower[at]) = each(("\"", "\""), ("\"width", "36\""))
  lines: List<List<Text>> = if each(false, true) {
    [upper, lower, cells]
  } else {
    [upper, cells, lower, cells]
  }

  text = lines.map(line => line.join(separator)).join(each("\n", "\r\n"))

  // The quote may be in a column that's wanted, or in one that's ignored.
  wanted = header[..each(2, header.size)].map(name => name[..])
  problem = "a quote isn't closed until a later row"
  expect mistake_in("{header.join(separator)}\n{text}", file => rows_in(file, wanted))
    == "2: {problem}"
  expect mistake_in(text, file => rows_in(file, wanted)) == "1: {problem}"
}

test "a heading may have a line break and separators exactly when a cell may" (gaps: List<Bool>) {
  words = gaps.first_items(6).map(is_spaced => if is_spaced { ", page" } else { ",page" })
  quoted = "\"Source\nname{words.join("")}\""
  as_cell = mistake_in("a,b,c\n1,2,{quoted}\n", read_a_and_b)
  expect mistake_in("a,b,{quoted}\n1,2,3\n", read_a_and_b) == as_cell.replace("2:", "1:")
}

test "a title of two lines isn't taken for a hidden row" {
  expect mistake_in("\"Bureaus\n2026\"\na,b\n1,2\n", read_a_and_b)
    == `1: the header has no column named "a"`
}

test "a description may have line breaks, and any number of commas" {
  description = "Bureau{", oak".repeat(each(0..6))}\nEnglish{", 1725".repeat(each(0..6))}"
  cell = "\"{description}\""
  expect rows_in("a,b,c\n{each("{cell},1,2", "1,{cell},2", "1,2,{cell}")}", ["a"]).size == 1
}
