import ./sheet { Mistake }

fn read_lines(lines: Str) -> Premiums { read("house,currency,since,above,percent\n{lines}") }

fn Premiums.on_1000(self, house: Str, currency: Currency, date: Str) -> Amount? {
  day = Date.parse(date) else panic("that's a date")
  @find(house, currency, day).map(found => found.premium(1000))
}

test "tiers may be listed in any order, and a house spelled in any case" {
  premiums = read_lines("Ashby's,GBP,,600,10%\nASHBY'S,gbp,,,25")
  expect premiums.on_1000("ashby’s", "GBP", "2026-01-01") == 190
}

test "a sale gets the terms that were in effect on its date" {
  premiums = read_lines("A,GBP,2025-06-01,0,26\nA,GBP,,0,20\nA,GBP,2024-01-01,0,25")
  expect premiums.on_1000("A", "GBP", "2023-12-31") == 200
  expect premiums.on_1000("A", "GBP", "2025-05-31") == 250
  expect premiums.on_1000("A", "GBP", "2025-06-01") == 260
}

test "terms aren't borrowed from another house, another currency or a later date" {
  premiums = read_lines("A,GBP,2025-06-01,0,26")
  expect premiums.on_1000("B", "GBP", "2026-01-01") is none
  expect premiums.on_1000("A", "USD", "2026-01-01") is none
  expect premiums.on_1000("A", "GBP", "2025-05-31") is none
}

test "tiers that leave a gap or overlap are refused" {
  expect read_lines("A,GBP,,500,20") fails Mistake { line: 2, .. }
  expect read_lines("A,GBP,,0,25\nA,GBP,,0,20") fails Mistake { line: 3, .. }
}

test "a percentage has to be from 0 to 100" {
  expect read_lines("A,GBP,,0,{each("", "-1", "100.01", "a fifth")}") fails Mistake { line: 2, .. }
}

test "a fraction isn't taken for a percentage" {
  expect read_lines("A,GBP,,0,0.25") fails Mistake { line: 2, .. }
  expect read_lines("A,GBP,,0,0.25%").on_1000("A", "GBP", "2026-01-01") == 2.50
}

type House = ashby | corwin
type Code = gbp | usd
type Day = Int where 0 <= it <= 4  // 0 stands for a blank date.
data Heading { house: House, code: Code, since: Day }

test "every tier that's read goes to its own house, currency and date" (generated: List<Heading>) {
  headings = Set.of(generated).keys()

  // Each heading's tiers are apart from each other in the file, and the upper one comes first.
  var lines = ""
  for above in [600, 0] {
    for at, heading in headings {
      since = if heading.since == 0 { "" } else { "2026-01-0{heading.since}" }
      percent = if above == 0 { at + 1 } else { 2 * at + 2 }
      lines.add("{heading.house.name},{heading.code.name},{since},{above},{percent}\n")
    }
  }

  premiums = read_lines(lines)
  house = each(House.all)
  code = each(Code.all)
  var expected: Amount? = none
  for since in 0..=4 {
    if headings.find(Heading { house, code, since }) is some(at) {
      expected = money.Money(14 * (at + 1))
    }

    date = if since == 0 { "1900-01-01" } else { "2026-01-0{since}" }
    expect premiums.on_1000(house.name, code.name.upper_ascii(), date) == expected
  }
}

test "the first mistake in the file is the one that's reported" {
  later = each("B,$,,0,5", "A,GBP,,0,x", "A,GBP,,0,5,5")
  expect read_lines("A,GBP,,600,x\n{later}") fails Mistake { line: 2, .. }
  expect read_lines("B,GBP,,0,5\nB,GBP,,0,6\n{later}") fails Mistake { line: 3, .. }
}

test "new terms replace the old, though their house's name was pasted from its page" {
  premiums = read_lines("Ashby,GBP,,0,20\nAshby\u{200b},GBP,2025-01-01,0,26")
  expect premiums.on_1000("Ashby", "GBP", "2026-01-01") == 260
}
