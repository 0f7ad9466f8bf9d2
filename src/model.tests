// A slow, plain model of an appraisal, written from README.md and NOTES.md. It shares no code with
// the program.

pub type Day = Int where 1 <= it <= 6  // of January 2026
pub type Target = Int where 0 <= it <= 13
pub type Status = sold | also_sold | sold_too | withdrawn | unsold  // Most records should be sales.
pub type Basis = total | hammer | also_total | also_hammer | unknown
pub type House = ashby | corwin | lindt

pub table Money | code: Str {
  dollars       | "USD"
  pounds        | "GBP"
  also_dollars  | "USD"
  euros         | "EUR"
  yen           | "JPY"
}

// A record's id is its position. Its price is undisclosed if `cents` is 0.
pub data Entry {
  day: Day,
  house: House,
  status: Status,
  cents: u16,
  money: Money,
  basis: Basis,
  earlier: Target?,
  also_earlier: Target?,
}

pub fn Entry.is_sold(self) -> Bool { @status is not (:withdrawn | :unsold) }

pub type Tenths = Int where 1 <= it <= 3000
pub data Level { day: Day, tenths: Tenths }

// The options that vary from test to test. There's no index if there are no levels. `named` has the
// positions of the records that are given to --exclude.
pub data Request { as_of: Day? = none, levels: List<Level> = [], named: List<Int> = [] }

pub fn Entry.is_later(self, request: Request) -> Bool {
  @is_sold() and request.as_of is some(day) and @day > day
}

pub fn Entry.targets(self) -> List<Int> {
  [@earlier, @also_earlier].filter_map(at => at.map(k => Int(k)))
}

pub fn id(at: Int) -> Text { "r{at.zero_pad(2)}" }
pub fn reason(at: Int) -> Text { "flaw {at}, or worse" }
pub fn date(day: Int) -> Text { "2026-01-0{day}" }
pub fn figure(cents: Int) -> Text { "{(cents / 100).with_commas()}.{(cents % 100).zero_pad(2)}" }

// `since` is 0 for a house's oldest terms, and `above` is in cents.
pub data Tier { house: House, code: Text, since: Int, above: Int, percent: Int }

pub const tiers: List<Tier> = [
  Tier { house: :ashby, code: "GBP", since: 0, above: 0, percent: 25 },
  Tier { house: :ashby, code: "GBP", since: 0, above: 20, percent: 20 },
  Tier { house: :ashby, code: "GBP", since: 0, above: 10_000, percent: 12 },
  Tier { house: :ashby, code: "USD", since: 5, above: 0, percent: 15 },
  Tier { house: :ashby, code: "USD", since: 2, above: 0, percent: 10 },
  Tier { house: :corwin, code: "GBP", since: 3, above: 0, percent: 30 },
  Tier { house: :corwin, code: "USD", since: 0, above: 0, percent: 28 },
  Tier { house: :corwin, code: "USD", since: 0, above: 5, percent: 50 },
  Tier { house: :corwin, code: "USD", since: 4, above: 0, percent: 21 },
  Tier { house: :lindt, code: "EUR", since: 0, above: 0, percent: 33 },
  Tier { house: :ashby, code: "JPY", since: 0, above: 0, percent: 25 },
]

pub data Rate { day: Int, from: Text, to: Text, tenths: Int }

pub const rates: List<Rate> = [
  Rate { day: 5, from: "USD", to: "GBP", tenths: 8 },
  Rate { day: 2, from: "USD", to: "GBP", tenths: 7 },
  Rate { day: 2, from: "GBP", to: "USD", tenths: 13 },
  Rate { day: 1, from: "EUR", to: "GBP", tenths: 9 },
  Rate { day: 3, from: "EUR", to: "USD", tenths: 11 },
  Rate { day: 4, from: "EUR", to: "USD", tenths: 15 },
  Rate { day: 1, from: "JPY", to: "USD", tenths: 1 },
  Rate { day: 4, from: "USD", to: "JPY", tenths: 300 },
]

fn in_tenths(tenths: Int) -> Text { "{tenths / 10}.{tenths % 10}".trim_suffix(".0") }
pub fn Rate.figure(self) -> Text { in_tenths(@tenths) }
pub fn Level.figure(self) -> Text { in_tenths(@tenths) }

type Unpriced { reason: Text }

fn nearest(numerator: Int, denominator: Int) -> Int {
  (2 * numerator + denominator) / (2 * denominator)
}

// Charges the bid a cent at a time, and returns what the buyer paid.
fn add_premium(entry: Entry, edit steps: List<Text>) -> Int {
  code = entry.money.code
  bid = Int(entry.cents)
  begun = tiers.filter(
    tier => tier.house == entry.house and tier.code == code and tier.since <= entry.day
  )
  terms = begun.filter(tier => begun.all(other => other.since <= tier.since))
  if terms.is_empty() {
    fail Unpriced { reason: "there's no {code} premium for this house on this date" }
  }

  var cents_by_percent = Map<Int, Int>(), hundredths = 0
  for cent in 0..bid {
    tier = terms.last_where(each => each.above <= cent) else panic("the first tier starts at 0")
    cents_by_percent.increment(tier.percent)
    hundredths += tier.percent
  }

  premium = nearest(hundredths, 100)
  bands = cents_by_percent.map((percent, cents) => "{percent}% of {figure(cents)}")
  steps.push(
    "{code} {figure(bid)} hammer + {figure(premium)} premium = {code} {figure(bid + premium)}"
  )
  steps.push("The premium is {bands.join(" + ")}.")
  bid + premium
}

// Looks back a day at a time, first for a rate from the sale's currency, and then for one to it.
fn find_rate(code: Str, sale_day: Int) -> Rate? {
  for day in reverse 0..sale_day + 1 {
    found = rates.first_where(rate => rate.day == day and rate.from == code and rate.to == "USD")
      else rates.first_where(rate => rate.day == day and rate.from == "USD" and rate.to == code)
    if found is some(rate) { return rate }
  }

  none
}

// Returns the buyer's total in US cents, and the lines that lead to it. A rate may be a day old.
fn restate(entry: Entry) -> (Int, List<Text>) {
  code = entry.money.code
  var paid = Int(entry.cents), steps = List<Text>()
  if paid == 0 { fail Unpriced { reason: "its price wasn't disclosed" } }
  match entry.basis {
    :unknown => fail Unpriced { reason: "it isn't known whether its price includes the premium" }
    :total | :also_total => steps.push("{code} {figure(paid)} already includes the premium.")
    :hammer | :also_hammer => paid = add_premium(entry, edit steps)
  }

  if code == "USD" { return (paid, steps) }
  rate = find_rate(code, entry.day)
    else fail Unpriced { reason: "there's no {code}/USD rate on or before this date" }
  if entry.day - rate.day > 1 {
    pair = "{rate.from}/{rate.to}"
    fail Unpriced { reason: "the last {pair} rate, of {date(rate.day)}, was more than 1 day old" }
  }

  total = if rate.to == "USD" {
    nearest(paid * rate.tenths, 10)
  } else {
    nearest(paid * 10, rate.tenths)
  }

  if total == 0 { fail Unpriced { reason: "it converts to USD 0.00" } }
  quote = "{rate.figure()} {rate.to} per {rate.from} ({date(rate.day)})"
  steps.push("{code} {figure(paid)} = USD {figure(total)}, at {quote}")
  (total, steps)
}

// Looks back a day at a time. A level may be two days old.
fn find_level(request: Request, last_day: Int) -> Level {
  for day in reverse 0..last_day + 1 {
    level = request.levels.first_where(each => each.day == day) else continue
    if last_day - day <= 2 { return level }
    fail Unpriced { reason: "the last index level, of {date(day)}, was more than 2 days old" }
  }

  fail Unpriced { reason: "there's no index level on or before this date" }
}

fn valuation_level(request: Request) -> Level {
  day = request.as_of else panic("an index comes with a date")
  find_level(request, day) catch _ { panic("that date has a level") }
}

// Returns the price that counts, and the lines that lead to it.
fn adjust(entry: Entry, request: Request) -> (Int, List<Text>) {
  (paid, steps) = restate(entry)
  if request.levels.is_empty() { return (paid, steps) }
  now = valuation_level(request)
  then = find_level(request, entry.day)
  total = nearest(paid * now.tenths, then.tenths)
  if total == 0 { fail Unpriced { reason: "it's adjusted to USD 0.00" } }
  sum = "USD {figure(paid)} x {now.figure()} / {then.figure()} = USD {figure(total)}"
  (total, steps + ["{sum}, from the index level of {date(then.day)}"])
}

// Returns all the ids that references lead to from `start`, or also from, if `both_ways`.
pub fn spread(entries: [Entry], start: Int, both_ways: Bool) -> Set<Int> {
  var found = Set.of([start]), size = 0
  while size < found.size {
    size = found.size
    for at, entry in entries {
      for target in entry.targets() {
        if found.has(at) { found.add(target) }
        if both_ways and found.has(target) { found.add(at) }
      }
    }
  }

  found
}

// NOTES.md: "Of the sales on a piece's last day, the contenders are those that no other's
// references lead to", or all of them if that leaves none. "The contender whose id sorts last is
// the latest."
fn latest_sale(entries: [Entry], at: Int, request: Request) -> Int {
  records = spread(entries, at, true).keys().filter(k => k < entries.size)
  sales = records.filter(k => entries[k].is_sold() and not entries[k].is_later(request))
  latest = sales.max_by(k => {
    rivals = sales.filter(other => other != k and entries[other].day == entries[k].day)
    is_led_to = rivals.any(other => spread(entries, other, false).has(k))
    (entries[k].day, not is_led_to, id(k))
  })

  latest else panic("it's a sale itself")
}

// Drops a price from each end, for as long as more than `least` would be left.
fn pared(sorted: [Int], least: Int) -> [Int] {
  if sorted.size - 2 > least { pared(sorted[1..sorted.size - 1], least) } else { sorted }
}

fn summary(totals: [Int], range: [Int], record_count: Int) -> List<Text> {
  noun = if record_count == 1 { "record" } else { "records" }
  tally = "Counted:     {totals.size} of {record_count} {noun}"
  if totals.is_empty() {
    return ["Value range: none, since no sale could be counted", tally]
  }

  middle = pared(totals, 0)
  [
    "Value range: USD {figure(range[0])} to {figure(range[range.size - 1])}, with buyer's premium",
    "Median:      USD {figure(nearest(middle.sum(), middle.size))}",
    tally,
    "Method:      " + match totals.size {
      1..=4 => "from the lowest price to the highest"
      5..=8 => "the middle prices, passing over the lowest and the highest"
      else => "the middle prices, passing over {(totals.size - range.size) / 2} at each end"
    },
  ]
}

// `paid` has the counted sales' totals before adjusting, in order.
fn valuation(paid: [Int], request: Request) -> List<Text> {
  day = request.as_of else return []
  if request.levels.is_empty() { return ["As of:       {date(day)}"] }
  level = valuation_level(request)
  as_of = "As of:       {date(day)}, at index level {level.figure()} ({date(level.day)})"
  if paid.is_empty() { return [as_of] }
  range = pared(paid, paid.size / 2)
  middle = pared(paid, 0)
  ends = "{figure(range[0])} to {figure(range[range.size - 1])}"
  [as_of, "Unadjusted:  USD {ends}, median {figure(nearest(middle.sum(), middle.size))}"]
}

fn explain(entries: [Entry], at: Int, range: [Int], request: Request) -> List<Text> {
  entry = entries[at]
  if not entry.is_sold() {
    why = if entry.status is :withdrawn { "withdrawn from the auction" } else { "it didn't sell" }
    if entry.cents == 0 { return ["Left out: {why}."] }
    return ["Left out: {why}. Its listed figure, {figure(entry.cents)}, is ignored."]
  }

  if entry.is_later(request) { return ["Left out: it sold after the valuation date."] }
  if request.named.has(at) {
    verdict = "Left out at your request: {reason(at)}"
    (_, working) = adjust(entry, request) catch e {
      return [verdict, "It isn't restated, since {e.reason}."]
    }

    return [verdict] + working
  }

  latest = latest_sale(entries, at, request)
  resold = "Left out: the same piece's latest sale is {id(latest)}, on {date(entries[latest].day)}."
  (total, steps) = adjust(entry, request) catch e {
    if latest == at { return ["Left out: {e.reason}."] }
    return [resold, "It isn't restated, since {e.reason}."]
  }

  if latest != at { return [resold] + steps }
  place = if range.has(total) { "within" } else if total < range[0] { "below" } else { "above" }
  ["Counted at USD {figure(total)}, {place} the range."] + steps
}

// Returns the report's paragraphs, apart from its cautions: the summary, and one for each record.
pub fn paragraphs(entries: [Entry], request: Request) -> List<Text> {
  var totals = List<Int>(), paid = List<Int>()
  for at, entry in entries {
    if not entry.is_sold() or entry.is_later(request) { continue }
    if latest_sale(entries, at, request) != at or request.named.has(at) { continue }
    (total, _) = adjust(entry, request) catch _ { continue }
    totals.push(total)
    (unadjusted, _) = restate(entry) catch _ { panic("it was adjusted") }
    paid.push(unadjusted)
  }

  totals.sort()
  range = pared(totals, totals.size / 2)
  top = summary(totals, range, entries.size) + valuation(paid.sorted(), request)
  var found: List<Text> = [top.join("\n")]
  for at, entry in entries {
    heading = if entry.is_sold() {
      "{id(at)}  {date(entry.day)}  {entry.house.name}"
    } else {
      id(at)
    }

    found.push("{heading}\n  {explain(entries, at, range, request).join("\n  ")}")
  }

  found
}
