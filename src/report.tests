// Compares the way from CSV to report with a slow, plain model that shares no code with it.
import ./premiums
import ./rates
import ./samples

type Day = Int where 1 <= it <= 6
type Target = Int where 0 <= it <= 13
type Status = sold | also_sold | sold_too | withdrawn | unsold  // Most records should be sales.

// A record's id is its position. Its price is a hammer price if `is_hammer`, and otherwise a total.
data Entry {
  day: Day,
  status: Status,
  cents: u16,
  is_in_pounds: Bool,
  is_hammer: Bool,
  earlier: Target?,
  also_earlier: Target?,
}

fn Entry.is_sold(self) -> Bool { @status is not (:withdrawn | :unsold) }

fn Entry.targets(self) -> List<Int> {
  [@earlier, @also_earlier].filter_map(at => at.map(k => Int(k)))
}

fn id(at: Int) -> Text { "r{at.zero_pad(2)}" }
fn dollars(cents: Int) -> Text { "{cents / 100}.{(cents % 100).zero_pad(2)}" }

fn report_on(entries: [Entry]) -> Text {
  var lines = List<Text>()
  for at, entry in entries {
    status = if entry.is_sold() { "sold" } else { entry.status.name }
    price = if entry.cents == 0 { "" } else { dollars(entry.cents) }
    currency = if entry.is_in_pounds { "GBP" } else { "USD" }
    basis = if entry.is_hammer { "hammer" } else { "total" }
    earlier = entry.targets().map(k => id(k)).join(";")
    lines.push("{id(at)},2026-01-0{entry.day},A,{status},{price},{currency},{basis},{earlier},")
  }

  tiers = "A,GBP,,0,25\nA,GBP,,0.2,20\nA,GBP,,100,12\nA,USD,2026-01-02,0,10\nA,USD,2026-01-05,0,15"
  footing = Footing {
    currency: "USD",
    premiums: premiums.read("house,currency,since,above,percent\n{tiers}"),
    rates: rates.read("date,from,to,rate\n2026-01-05,USD,GBP,0.8\n2026-01-02,GBP,USD,1.3"),
    max_rate_age: 1,
  }

  records = samples.records(lines.map(line => line[..]))
  write(records, appraisal.appraise(records, footing), footing)
}

// Returns the buyer's total in US cents, by the premiums and rates in `report_on`.
fn model_total(entry: Entry) -> Int? {
  var cents = Int(entry.cents)
  if cents == 0 { return none }
  if entry.is_hammer {
    if not entry.is_in_pounds and entry.day == 1 { return none }
    var hundredths = 0
    for cent in 0..cents {
      hundredths += if entry.is_in_pounds {
        if cent < 20 { 25 } else if cent < 10_000 { 20 } else { 12 }
      } else {
        if entry.day < 5 { 10 } else { 15 }
      }
    }

    cents += (hundredths + 50) / 100
  }

  if not entry.is_in_pounds { return cents }
  match entry.day {
    2 | 3 => (cents * 13 + 5) / 10
    5 | 6 => (cents * 10 + 4) / 8
    else => none
  }
}

// Returns all the ids that references lead to from `starts`, or also from, if `both_ways`.
fn spread(entries: [Entry], starts: [Int], both_ways: Bool) -> Set<Int> {
  var found = Set.of(starts), size = 0
  while size < found.size {
    size = found.size
    for at, entry in entries {
      for target in entry.targets() {
        if found.has(at) { found.add(target) }
        if both_ways and found.has(target) { found.add(at) }
      }
    }
  }

  found
}

// NOTES.md: "Within one day, a sale that no other sale's references lead to comes later, and after
// that the id that sorts last."
fn model_latest(entries: [Entry], at: Int) -> Int {
  sales = spread(entries, [at], true).keys().filter(k => k < entries.size and entries[k].is_sold())
  latest = sales.max_by(k => {
    is_led_to = sales.any(other => other != k and spread(entries, [other], false).has(k))
    (entries[k].day, not is_led_to, id(k))
  })

  latest else panic("it's a sale itself")
}

fn expect_as_modeled(entries: [Entry]) {
  [summary, ..] = report_on(entries).split_text("\n\n").list() else panic("it isn't empty")
  blocks = report_on(entries).split_text("\n\nr").map(block => Text(block))
  expect blocks.size == entries.size + 1

  var totals = List<Int>()
  for at, entry in entries {
    verdict = blocks[at + 1].lines()[1].trim()
    if not entry.is_sold() {
      expect verdict.starts_with(
        if entry.status is :withdrawn { "Left out: withdrawn" } else { "Left out: it didn't sell" }
      )
    } else if model_latest(entries, at) != at {
      expect verdict.contains("latest sale is {id(model_latest(entries, at))},")
    } else if model_total(entry) is some(total) {
      expect verdict.starts_with("Counted at USD {dollars(total).with_commas()},")
      totals.push(total)
    } else {
      expect verdict.starts_with("Left out:") and not verdict.contains("latest sale")
    }
  }

  expect summary.contains("Counted:     {totals.size} of {entries.size} ")
  totals.sort()
  var middle = copy totals
  while middle.size >= 3 and 2 * (middle.size - 2) > totals.size {
    middle = copy middle[1..middle.size - 1]
  }

  expect summary.starts_with(match middle {
    [] => "Value range: none"
    else => "Value range: USD {dollars(middle[0]).with_commas()} to {dollars(middle[middle.size - 1]).with_commas()},"
  })
}

test "each record's treatment, and the range, match the model" (generated: List<Entry>) {
  expect_as_modeled(generated.first_items(12))
}

// Generated records seldom tie, and their references seldom run in a circle.
test "three records on one day match the model, however they refer to each other" {
  var entries = List<Entry>()
  for at in 0..3 {
    entries.push(Entry {
      day: 2,
      status: each(Status.sold, :withdrawn),
      cents: u16(100 + at),
      is_in_pounds: false,
      is_hammer: false,
      earlier: if each(false, true) { (at + 1) % 3 } else { none },
      also_earlier: if each(false, true) { (at + 2) % 3 } else { none },
    })
  }

  expect_as_modeled(entries)
}

test "nothing that a withdrawn lot lists changes the range" (generated: List<Entry>, other: Entry) {
  entries = generated.first_items(12)
  changed = entries.map(entry => {
    if entry.status is not :withdrawn { return entry }
    Entry { ..other, status: :withdrawn, earlier: entry.earlier, also_earlier: entry.also_earlier }
  })

  expect report_on(changed).lines()[0] == report_on(entries).lines()[0]
}
