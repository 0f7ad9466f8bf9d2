pub fn rows_in(text: Str, columns: [Str]) -> List<Row> {
  var found = List<Row>()
  each_row(text, columns, row => found.push(row))
  found
}

pub fn read_a_and_b(text: Str) -> List<Row> { rows_in(text, ["a", "b"]) }

test "blank rows are skipped, and a cell's spacing is tidied" {
  found = rows_in("a,b\n,\n\n\" oak \n chest\",\n", ["a", "b"])
  expect found.map(row => (row.line, Text(row.text("a")))) == [(4, "oak chest")]
}

test "an unquoted comma in an amount is a mistake, and doesn't shift the cells" {
  expect rows_in("a,b\n1,2\n12,500,3\n", ["a", "b"]) fails Mistake { line: 3, .. }
}

test "a row with too few cells is a mistake" {
  expect rows_in("a,b\n1,2\n3\n", ["a", "b"]) fails Mistake { line: 3, .. }
}
