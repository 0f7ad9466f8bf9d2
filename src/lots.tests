import ./pieces
import ./samples { mistake_in }

fn read_lines(lines: Str) -> List<Lot> { read(samples.sales_file(lines)) }

test "a sale is read" {
  date = samples.date("2026-03-05")
  price = Price { amount: 1200, currency: "GBP", basis: :hammer }
  sale = Sale { date, house: "Ashby", price }
  expect read_lines(`A1,2026-03-05,Ashby,Sold,"1,200",gbp,Hammer,B1; b2;,Oak chest`) == [
    Lot {
      id: Id("A1"),
      earlier: [Id("B1"), Id("b2")],
      description: "Oak chest",
      outcome: :sold(sale),
    },
  ]
}

test "a sale's price may be undisclosed" {
  expect read_lines("A1,2026-03-05,Ashby,sold,,,,,")[0].outcome is :sold(Sale { price: none, .. })
}

test "a lot that didn't sell may list anything" {
  expect read_lines("A1,spring,,withdrawn,est. 5-8k,?,?,,")[0].outcome == :withdrawn("est. 5-8k")
  expect read_lines("A1,,,{each("unsold", "passed", "Bought in")},900,,,,")[0].outcome
    == :unsold("900")
}

test "a mistake names its line and cell" {
  expect mistake_in("A1,,,withdrawn,,,,,\na1,,,unsold,,,,,", read_lines)
    == "3: the id a1 is also on line 2"
  expect mistake_in(",,,withdrawn,,,,,", read_lines) == "2: id is blank, but should be filled in"
  expect mistake_in("A1,2026-03-05,Ashby,,5,GBP,total,,", read_lines)
    == "2: status is blank, but should be sold, withdrawn or unsold"
  expect mistake_in("A1,2026-02-30,Ashby,sold,5,GBP,total,,", read_lines)
    == `2: date is "2026-02-30", but should be a date such as 2026-03-31`
  expect mistake_in("A1,2026-03-05,Ashby,sold,0,GBP,total,,", read_lines)
    .starts_with(`2: price is "0"`)
  expect mistake_in("A1,2026-03-05,Ashby,sold,5k,GBP,total,,", read_lines)
    .starts_with(`2: price is "5k"`)
  expect mistake_in("A1,2026-03-05,Ashby,sold,5,£,total,,", read_lines)
    .starts_with(`2: currency is "£"`)
  expect mistake_in("A1,2026-03-05,Ashby,sold,5,GBP,,,", read_lines)
    .starts_with("2: basis is blank")
}

test "a placeholder isn't taken for a reference" {
  expect mistake_in("A1,,,unsold,,,,N/A,", read_lines)
    == `2: earlier is "N/A", but should be ids, or blank`
  expect mistake_in("A;1,,,unsold,,,,,", read_lines).starts_with(`2: id is "A;1"`)
}

test "references separated by commas aren't taken for one id" {
  expect mistake_in(`A3,,,unsold,,,,"A1, A2",`, read_lines)
    == `2: earlier is "A1, A2", but should be ids separated by semicolons`
  expect mistake_in(`"A,1",,,unsold,,,,,`, read_lines).starts_with(`2: id is "A,1"`)
}

test "a mistake in a cell is reported ahead of a broken row below it" {
  expect mistake_in("A1,,,lost,,,,,\nA2,too,short", read_lines).starts_with(`2: status is "lost"`)
}

test "a cell or a reference that looks blank is blank" {
  expect read_lines("A1,,,unsold,,,,\u{200b}{each("", "; \u{feff}")},")[0].earlier == []
  expect mistake_in("\u{200b},,,unsold,,,,,", read_lines)
    == "2: id is blank, but should be filled in"
}

test "a 0 for no earlier sale doesn't make one piece of unrelated sales" {
  expect mistake_in(
    "A1,2026-03-05,A,sold,5,GBP,total,0,\nA2,2026-03-06,A,sold,9,GBP,total,0,",
    read_lines,
  ).starts_with(`3: earlier has "0"`)
}

const words: [Str] = ["#N/A", "null", "FALSE", "tbc", "not", "known", "keine", "无", ".", "(", "x"]
const signs: [Str] = ["0", "0.00", ".", "-", "?", "(", ")"]

test "no remark in earlier makes one piece of two records" (first: u8, others: List<u8>) {
  parts = if each(false, true) { words } else { signs }
  picks = [first] + others.first_items(3)
  remark = picks.map(pick => parts[Int(pick) % parts.size]).join(each("", " "))
  mistake = mistake_in("A1,,,unsold,,,,{remark},\nA2,,,unsold,,,,{remark},", read_lines)
  expect mistake.contains(": earlier ") and mistake.contains("\"{remark}\"")
}

test "a real id joins the records that name it" (number: u16) {
  id = each("{Int(number) + 1}", "A{number}", "Ashby lot {number}")
  expect pieces.identify(read_lines("x,,,unsold,,,,{id},\ny,,,unsold,,,,{id},")) == [0, 0]
  expect pieces.identify(read_lines("x,,,unsold,,,,z,\ny,,,unsold,,,,z,\nz,,,unsold,,,,,"))
    == [0, 0, 0]
}

test "ditto marks don't hide a record" {
  expect mistake_in(
    "A1,2026-03-05,\",sold,5,GBP,total,,\nA2,2026-03-06,\",sold,900,GBP,total,,",
    read_lines,
  ).starts_with("2: a quote")
}

test "a missing id needs no number if only one record names it" {
  expect mistake_in("A1,,,unsold,,,,{each("Hartley", "Hartley;hartley")},", read_lines)
    == "no mistake"
}

// A word in an entry, and the record whose id it is. The entry itself is in the record `own`.
table Word | typed: Str           | record: Str {
  plain    | "A1"                 | "A1"
  lower    | "a1"                 | "A1"
  pasted   | "B\u{2011}\u{200b}2" | "B-2"
  lettered | "OAK"                | "oak"
  own      | "own"                | "own"
  longer   | "A11"                | ""
  joined   | "A1-oak"             | ""
  remark   | "see"                | ""
}

table Joint | typed: Str {
  space     | " "
  wide      | "\u{a0} "
  slash     | "/"
  ampersand | "&"
  plus      | "+"
  spaced    | " & "
}

test "an entry is refused exactly when it runs several records' ids together" (
  first: Word,
  drawn: List<(Joint, Word)>,
  row: u8,
) {
  others = drawn.first_items(3)
  entry = first.typed + others.map(((joint, word)) => joint.typed + word.typed).join("")
  named = Set.of(([first] + others.map(((_, word)) => word)).filter_map(word => {
    if word.record.is_empty() { none } else { word.record }
  }))

  var lines: List<Text> = [
    "A1,2026-03-05,A,sold,5,GBP,total,,", "B-2,,,withdrawn,,,,,", "oak,,,unsold,,,,,",
  ]
  at = Int(row) % 4
  lines.insert(at, "own,,,unsold,,,,{each("", "A1;", "x9; ")}{entry},")
  if named.size < 2 {
    expect mistake_in(lines.join("\n"), read_lines) == "no mistake"
    return
  }

  shown = entry.replace("\u{a0}", "")
  expect mistake_in(lines.join("\n"), read_lines)
    == "{at + 2}: earlier has \"{shown}\", but ids are separated by semicolons"

  // It's no mistake if a record really has that id.
  lines.push("{entry},,,unsold,,,,,")
  expect mistake_in(lines.join("\n"), read_lines) == "no mistake"
}

test "of ids that run together and a shared remark, the one on the earlier line is reported" {
  records = "oak,,,unsold,,,,tbc,\nelm,,,unsold,,,,"
  expect mistake_in("{records}oak elm,\nx,,,unsold,,,,tbc;oak elm,", read_lines)
    == `3: earlier has "oak elm", but ids are separated by semicolons`
  expect mistake_in("{records}tbc,\nx,,,unsold,,,,oak elm,", read_lines)
    .starts_with(`3: earlier has "tbc"`)
}
