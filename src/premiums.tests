import ./rows { Mistake }
import ./samples { mistake_in }

fn read_lines(lines: Str) -> Premiums { read("house,currency,since,above,percent\n{lines}") }

fn Premiums.on_1000(self, house: Str, currency: Currency, date: Str) -> Amount? {
  @find(house, currency, samples.date(date)).map(found => found.premium(1000))
}

test "tiers may be listed in any order, and a house spelled in any case" {
  premiums = read_lines("Ashby's,GBP,,600,10%\nASHBY'S,gbp,,,25")
  expect premiums.on_1000("ashby’s", "GBP", "2026-01-01") == 190
}

test "a sale gets the terms that were in effect on its date" {
  premiums = read_lines("A,GBP,2025-06-01,0,26\nA,GBP,,0,20\nA,GBP,2024-01-01,0,25")
  expect premiums.on_1000("A", "GBP", "2023-12-31") == 200
  expect premiums.on_1000("A", "GBP", "2025-05-31") == 250
  expect premiums.on_1000("A", "GBP", "2025-06-01") == 260
}

test "terms aren't borrowed from another house, another currency or a later date" {
  premiums = read_lines("A,GBP,2025-06-01,0,26")
  expect premiums.on_1000("B", "GBP", "2026-01-01") is none
  expect premiums.on_1000("A", "USD", "2026-01-01") is none
  expect premiums.on_1000("A", "GBP", "2025-05-31") is none
}

test "tiers that leave a gap or overlap are refused" {
  expect read_lines("A,GBP,,500,20") fails Mistake { line: 2, .. }
  expect read_lines("A,GBP,,0,25\nA,GBP,,0,20") fails Mistake { line: 3, .. }
}

test "a percentage has to be from 0 to 100" {
  expect read_lines("A,GBP,,0,{each("", "-1", "100.01", "a fifth")}") fails Mistake { line: 2, .. }
}

test "a fraction isn't taken for a percentage" {
  expect read_lines("A,GBP,,0,0.25") fails Mistake { line: 2, .. }
  expect read_lines("A,GBP,,0,0.25%").on_1000("A", "GBP", "2026-01-01") == 2.50
}

type House = ashby | corwin
type Code = gbp | usd
type Day = Int where 0 <= it <= 4  // 0 stands for a blank date.
data Heading { house: House, code: Code, since: Day }

test "every tier that's read goes to its own house, currency and date" (generated: List<Heading>) {
  // The undated sets come first, since their upper tiers can't follow a dated one.
  headings = Set.of(generated).keys().sorted_by(heading => heading.since != 0)

  // Each heading's tiers are apart from each other in the file, and the upper one comes first.
  var lines = ""
  for above in [600, 0] {
    for at, heading in headings {
      since = if heading.since == 0 { "" } else { "2026-01-0{heading.since}" }
      percent = if above == 0 { at + 1 } else { 2 * at + 2 }
      lines.add("{heading.house.name},{heading.code.name},{since},{above},{percent}\n")
    }
  }

  premiums = read_lines(lines)
  house = each(House.all)
  code = each(Code.all)
  var expected: Amount? = none
  for since in 0..=4 {
    if headings.find(Heading { house, code, since }) is some(at) {
      expected = money.Money(14 * (at + 1))
    }

    date = if since == 0 { "1900-01-01" } else { "2026-01-0{since}" }
    expect premiums.on_1000(house.name, code.name.upper_ascii(), date) == expected
  }
}

test "the first mistake in the file is the one that's reported" {
  later = each("B,$,,0,5", "A,GBP,,0,x", "A,GBP,,0,5,5")
  expect read_lines("A,GBP,,600,x\n{later}") fails Mistake { line: 2, .. }
  expect read_lines("B,GBP,,0,5\nB,GBP,,0,6\n{later}") fails Mistake { line: 3, .. }
}

test "new terms replace the old, though their house's name was pasted from its page" {
  premiums = read_lines("Ashby,GBP,,0,20\nAshby\u{200b},GBP,2025-01-01,0,26")
  expect premiums.on_1000("Ashby", "GBP", "2026-01-01") == 260
}

fn Heading.line(self, above: Int, percent: Int) -> Text {
  since = if @since == 0 { "" } else { "2026-01-0{@since}" }
  "{@house.name},{@code.name},{since},{above},{percent}\n"
}

test "a date that isn't repeated never changes a premium unnoticed" (
  drawn: List<Heading>,
  forgotten: u8,
) {
  var meant = "", typed = ""
  for at, heading in Set.of(drawn.first_items(8)).keys() {
    first = heading.line(0, at + 20)
    meant.add(first + heading.line(100 * (at + 1), at + 1))
    since = if (forgotten >> at) & 1 == 1 { 0 } else { heading.since }
    typed.add(first + Heading { ..heading, since }.line(100 * (at + 1), at + 1))
  }

  premiums = read_lines(typed) catch _ {
    expect typed != meant
    return
  }

  expect premiums == read_lines(meant)
}

test "tiers may come in any order, except an undated upper tier after a dated one" (
  drawn: List<(Heading, Bool)>,
) {
  // Every set gets its first tier, at the end if it wasn't drawn.
  rows = Set.of(drawn + drawn.map(((heading, _)) => (heading, false))).keys()
  lines = rows.map(((heading, is_upper)) => {
    house = if is_upper { heading.house.name.upper_ascii() } else { Text(heading.house.name) }
    heading.line(if is_upper { 600 } else { 0 }, 25).replace(heading.house.name, house)
  })

  for at, (heading, is_upper) in rows {
    nearest = rows[..at].last_where(((other, _)) => {
      other.house == heading.house and other.code == heading.code
    })

    if is_upper and heading.since == 0 and nearest is some((above, _)) and above.since != 0 {
      expect mistake_in(lines.join(""), read_lines).starts_with("{at + 2}: since is blank")
      return
    }
  }

  expect mistake_in(lines.join(""), read_lines) == "no mistake"
}
