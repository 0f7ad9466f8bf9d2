fn rows(text: Str, columns: [Str]) -> List<Row> {
  var found = List<Row>()
  each_row(text, columns, row => found.push(row))
  found
}

test "columns are found by name, whatever the separator, and others are ignored" {
  separator = each(",", ";", "\t")
  found = rows("\u{feff}Notes, B ,A\r\nx,2,1\r\n".replace(",", separator), ["a", "b"])
  expect found.map(row => (row.line, Text(row.text("a")), Text(row.text("b")))) == [(2, "1", "2")]
}

test "blank rows are skipped, and a cell's spacing is tidied" {
  found = rows("a,b\n,\n\n\" oak \n chest\",\n", ["a", "b"])
  expect found.map(row => (row.line, Text(row.text("a")))) == [(4, "oak chest")]
}

test "a missing column is a mistake" {
  expect rows(each("", "a,c\n1,2\n"), ["b"]) fails Mistake {
    line: 1,
    message: "the header has no column named \"b\"",
  }
}

test "an unquoted comma in an amount is a mistake, and doesn't shift the cells" {
  expect rows("a,b\n1,2\n12,500,3\n", ["a", "b"]) fails Mistake { line: 3, .. }
}

test "two columns of notes may have the same heading" {
  expect rows("a,Notes,notes\n1,x,y\n", ["a"]).map(row => Text(row.text("a"))) == ["1"]
}

test "a header is accepted exactly when it has each wanted column once" {
  var header = List<Text>()
  for _ in 0..4 { header.push(each("a", "A", "b", "notes", " ")) }
  text = "{header.join(",")}\n0,1,2,3\n"
  names = header.map(name => name.lower_ascii())
  if names.count(name => name == "a") == 1 and names.count(name => name == "b") == 1 {
    [row] = rows(text, ["a", "b"]) else panic("there should be one row")
    expect row.text("a").to_int() == names.find("a") and row.text("b").to_int() == names.find("b")
  } else {
    expect rows(text, ["a", "b"]) fails Mistake { line: 1, .. }
  }
}
