import unicode
import ./samples { mistake_in }
import ./sheet { read_a_and_b, rows_in }

test "columns are found by name, whatever the separator, and others are ignored" {
  separator = each(",", ";", "\t")
  found = rows_in("\u{feff}Notes, B ,A\r\nx,2,1\r\n".replace(",", separator), ["a", "b"])
  expect found.map(row => (row.line, Text(row.text("a")), Text(row.text("b")))) == [(2, "1", "2")]
}

test "a missing column is a mistake" {
  expect rows_in(each("", "a,c\n1,2\n"), ["b"]) fails Mistake {
    line: 1,
    message: "the header has no column named \"b\"",
  }
}

test "two columns of notes may have the same heading" {
  expect rows_in("a,Notes,notes\n1,x,y\n", ["a"]).map(row => Text(row.text("a"))) == ["1"]
}

test "a header is accepted exactly when it has each wanted column once" {
  var header = List<Text>()
  for _ in 0..4 { header.push(each("a", "A", "b", "notes", " ")) }
  text = "{header.join(",")}\n0,1,2,3\n"
  names = header.map(name => name.lower_ascii())
  if names.count(name => name == "a") == 1 and names.count(name => name == "b") == 1 {
    [row] = rows_in(text, ["a", "b"]) else panic("there should be one row")
    expect row.text("a").to_int() == names.find("a") and row.text("b").to_int() == names.find("b")
  } else {
    expect rows_in(text, ["a", "b"]) fails Mistake { line: 1, .. }
  }
}

table Scrap | typed: Str {
  word      | "oak"
  comma     | ", English"
  semicolon | "; later"
  tab       | "\t"
  bar       | "|"
  tight     | "1,2"
  quote     | "36\""
  line      | "\nRestored"
}

fn free_text(scraps: [Scrap]) -> Text { scraps.first_items(8).map(scrap => scrap.typed).join("") }

// Writes a file as a spreadsheet does, with quotes only where they're needed.
fn saved(lines: [List<Text>], separator: Str) -> Text {
  var text = ""
  for line in lines {
    cells = line.map(cell => {
      needs_quotes = cell.contains(separator) or cell.has('"') or cell.has('\n')
      if needs_quotes { "\"{cell.replace("\"", "\"\"")}\"" } else { copy cell }
    })

    text.add("{cells.join(separator)}\n")
  }

  text
}

test "a file reads the same with any separator, whatever its free text holds" (
  heading: List<Scrap>,
  drawn: List<(List<Scrap>, List<Scrap>)>,
) {
  separator = each(",", ";", "\t", "|")
  var lines: List<List<Text>> = [["a", "b", free_text(heading)]]
  for at, (wanted, ignored) in drawn { lines.push(["{at}", free_text(wanted), free_text(ignored)]) }
  expected = lines[1..].map(line => (line[0], unicode.words(line[1]).join(" ")))
  if each(false, true) {
    for edit line in lines { line.reverse() }
  }

  found = rows_in(saved(lines, separator), ["a", "b"]) catch e {
    expect e.message == "a quote isn't closed until a later row"
    expect lines.any(line => line.any(cell => cell.has('\n') and cell.count(separator) >= 2))
    return
  }

  expect found.map(row => (Text(row.text("a")), Text(row.text("b")))) == expected
}

test "a column that's called missing really is, whatever the free text holds" (
  heading: List<Scrap>,
  drawn: List<List<Scrap>>,
) {
  var header: List<Text> = ["a", "b", "c", free_text(heading.filter(scrap => scrap != :line))]
  missing = replace(edit header[each(0..3)], "other")
  lines = [header] + drawn.map(scraps => List<Text>.filled(4, free_text(scraps)))
  expect mistake_in(saved(lines, each(",", ";", "\t", "|")), file => rows_in(file, ["a", "b", "c"]))
    == "1: the header has no column named \"{missing}\""
}

test "if several separators give every column, the first of comma, semicolon, tab and bar is used" {
  in_order: [Str] = [",", ";", "\t", "|"]
  first = each(0..3)
  (chosen, other) = (in_order[first], in_order[each(first + 1..4)])
  text = "a{other}b{other}x{chosen}a{chosen}b\n1{other}2{other}x{chosen}3{chosen}4\n"
  expect rows_in(text, ["a", "b"]).map(row => Text(row.text("a"))) == ["3"]
}

test "a misplaced quote in the header isn't taken for a missing column" {
  header = each(`a;b;Source, title,"page"`, `"a";"b";"Source`, `a;b;36"`)
  expect mistake_in("{header}\n1;2;ONS, CPI\n", read_a_and_b).contains("quote")
}

test "a quote that's in order isn't blamed when every column is missing" {
  expect mistake_in("x;y;\"Source\n(name, page)\"\n1;2;Bank, 4\n", read_a_and_b)
    == `1: the header has no column named "a"`
}

test "a heading that mentions a missing column doesn't get another called missing" {
  expect mistake_in("a;value;Source, b, note\n1;2;ONS\n", read_a_and_b)
    == `1: the header has no column named "b"`
}
