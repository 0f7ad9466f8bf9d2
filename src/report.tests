// Compares the way from CSV to report with a slow, plain model.
import random
import ./exclusions
import ./levels
import ./model { Day, Entry, Level, Request, Status, Target, Tenths }
import ./premiums
import ./rates
import ./samples
import ./valuation { Valuation }

// The files have only the rows that are dated up to `last_day`.
fn model_footing(request: Request, last_day: Day) -> Footing {
  tier_lines = model.tiers.filter(tier => tier.since <= last_day).map(tier => {
    since = if tier.since == 0 { "" } else { model.date(tier.since) }
    "{tier.house.name},{tier.code},{since},{model.figure(tier.above)},{tier.percent}"
  })

  rate_lines = model.rates
    .filter(rate => rate.day <= last_day)
    .map(rate => "{model.date(rate.day)},{rate.from},{rate.to},{rate.figure()}")
  Footing {
    currency: "USD",
    premiums: premiums.read("house,currency,since,above,percent\n{tier_lines.join("\n")}"),
    rates: rates.read("date,from,to,rate\n{rate_lines.join("\n")}"),
    max_rate_age: 1,
    valuation: model_valuation(request, last_day),
  }
}

fn model_valuation(request: Request, last_day: Day) -> Valuation? {
  date = samples.date(model.date(try request.as_of))
  if request.levels.is_empty() { return Valuation(date) }
  lines = request.levels
    .filter(level => level.day <= last_day)
    .map(level => "{model.date(level.day)},{level.figure()}")
  Valuation.indexed(date, levels.read("date,level\n{lines.join("\n")}", 2))
}

fn line_for(at: Int, entry: Entry) -> Text {
  status = if entry.is_sold() { "sold" } else { entry.status.name }
  price = if entry.cents == 0 { "" } else { model.figure(entry.cents) }
  basis = entry.basis.name.trim_prefix("also_")
  earlier = entry.targets().map(k => model.id(k)).join(";")
  sale = "{model.date(entry.day)},{entry.house.name},{status},{price},{entry.money.code},{basis}"
  "{model.id(at)},{sale},{earlier},"
}

fn lines_for(entries: [Entry]) -> List<Text> {
  List.filled_by(entries.size, at => line_for(at, entries[at]))
}

// Returns the report's paragraphs, apart from the cautions, which have their own tests.
fn report_on(lines: [Text], request: Request = Request {}, last_day: Day = 6) -> List<Text> {
  footing = model_footing(request, last_day)
  records = samples.records(lines.map(line => line[..]))
  requests = request.named.map(at => "{model.id(at)}, {model.reason(at)}")
  outcome = appraisal.appraise(records, footing, exclusions.read(requests, records))
  report = write(records, outcome, footing)
  paragraphs = report.trim_suffix("\n").split_text("\n\n").map(paragraph => Text(paragraph))
  paragraphs.filter(paragraph => not paragraph.starts_with("Cautions\n"))
}

fn expect_as_modeled(entries: [Entry], request: Request = Request {}) {
  expect report_on(lines_for(entries), request) == model.paragraphs(entries, request)
}

fn sale_for(cents: u16) -> Entry {
  Entry {
    day: 2,
    house: :ashby,
    status: :sold,
    cents,
    money: :dollars,
    basis: :total,
    earlier: none,
    also_earlier: none,
  }
}

test "the summary and each record's working match the model" (generated: List<Entry>) {
  expect_as_modeled(generated.first_items(12))
}

// Generated records seldom leave enough pieces for any price to fall outside the range.
test "a range from many pieces matches the model" (generated: List<Entry>, prices: List<u16>) {
  unlinked =
    generated.first_items(8).map(entry => Entry { ..entry, earlier: none, also_earlier: none })
  expect_as_modeled(unlinked + prices.first_items(16).map(cents => sale_for(cents)))
}

// Generated prices are seldom near half a cent.
test "the smallest prices match the model, at a rate in either direction" {
  small = Entry {
    ..sale_for(u16(each(1..=16))),
    day: each(2, 4),
    money: :yen,
    basis: each(:total, :hammer),
  }

  // Of one piece it's the latest sale, and of another it's replaced.
  expect_as_modeled([
    Entry { ..sale_for(800), day: 1 },
    Entry { ..small, earlier: 0 },
    small,
    Entry { ..sale_for(900), day: 6, earlier: 2 },
  ])
}

// Generated records seldom tie, and their references seldom run in a circle.
fn each_trio() -> List<Entry> {
  var entries = List<Entry>()
  for at in 0..3 {
    entries.push(Entry {
      ..sale_for(u16(100 + at)),
      status: each(Status.sold, :withdrawn),
      earlier: if each(false, true) { (at + 1) % 3 } else { none },
      also_earlier: if each(false, true) { (at + 2) % 3 } else { none },
    })
  }

  entries
}

test "three records on one day match the model, however they refer to each other" {
  expect_as_modeled(each_trio())
}

// What a report says of the range and of the sales, in an order that doesn't depend on the rows'.
fn findings(lines: [Text]) -> List<Text> {
  paragraphs = report_on(lines)
  (before_record_count, _) = paragraphs[0].cut_text(" of ")
  sales = paragraphs[1..].filter(paragraph => paragraph.lines()[0].contains("2026"))
  [Text(before_record_count)] + sales.sorted()
}

test "nothing that a withdrawn lot lists changes the range" (generated: List<Entry>, other: Entry) {
  entries = generated.first_items(12)
  changed = entries.map(entry => {
    if entry.status is not :withdrawn { return entry }
    Entry { ..other, status: :withdrawn, earlier: entry.earlier, also_earlier: entry.also_earlier }
  })

  expect report_on(lines_for(changed))[0] == report_on(lines_for(entries))[0]
  expect findings(lines_for(changed)) == findings(lines_for(entries))
}

test "adding a withdrawn lot changes nothing" (generated: List<Entry>, lot: Entry, row: Target) {
  entries = generated.first_items(12)
  var lines = lines_for(entries)

  // It may be a new offer of any one record's piece, or what the missing id 13 stood for.
  offer = line_for(20, Entry { ..lot, status: :withdrawn, also_earlier: none })
  missing = line_for(13, Entry { ..lot, status: :withdrawn, earlier: none, also_earlier: none })
  lines.insert(min(row, lines.size), offer)
  lines.insert(0, missing)
  expect findings(lines) == findings(lines_for(entries))
}

// For each sale, the sales that it's connected to, and those that its references lead to.
fn chains_between_sales(entries: [Entry]) -> List<List<Int>> {
  var found = List<List<Int>>()
  for at, entry in entries {
    if not entry.is_sold() { continue }
    for both_ways in [true, false] {
      reached = model.spread(entries, at, both_ways).keys()
      found.push(reached.filter(k => k < entries.size and entries[k].is_sold()).sorted())
    }
  }

  found
}

fn expect_only_chains_matter(entries: [Entry]) {
  before = findings(lines_for(entries))
  for at, entry in entries {
    if entry.is_sold() { continue }
    var cut = copy entries, lines = lines_for(entries)
    cut[at] = Entry { ..entry, earlier: none, also_earlier: none }
    _ = lines.remove(at)
    if chains_between_sales(cut) == chains_between_sales(entries) {
      expect findings(lines) == before
    }
  }
}

test "removing a withdrawn lot changes nothing, unless it breaks a chain" (generated: List<Entry>) {
  expect_only_chains_matter(generated.first_items(12))
}

test "of three records on one day, a withdrawn one only matters if it carries a chain" {
  expect_only_chains_matter(each_trio())
}

test "the order of the rows changes nothing" (generated: List<Entry>, seed: u64) {
  lines = lines_for(generated.first_items(12))
  var shuffled = copy lines, rng = random.new(seed)
  rng.shuffle(edit shuffled)
  expect findings(shuffled) == findings(lines)
}

test "a sale doesn't count if one on its day calls it earlier, unless they run in a circle" {
  var entries = each_trio()
  entries[each(0..3)].day = each(1..=3)
  expect_as_modeled(entries)

  // Each pair is of two sales on one day, the first of which leads to the second.
  var pairs = List<(Int, Int)>()
  for at, entry in entries {
    for k in model.spread(entries, at, false) {
      if k != at and entry.is_sold() and entries[k].is_sold() and entries[k].day == entry.day {
        pairs.push((at, k))
      }
    }
  }

  if pairs.any(((later, earlier)) => pairs.has((earlier, later))) { return }
  paragraphs = report_on(lines_for(entries))
  for (_, earlier) in pairs { expect not paragraphs[earlier + 1].contains("Counted at") }
}

test "a report as of a date matches the model" (generated: List<Entry>, as_of: Day) {
  expect_as_modeled(generated.first_items(12), Request { as_of })
}

test "three records with one after the valuation date match the model, whatever they refer to" {
  var entries = each_trio()
  entries[each(0..3)].day = 3
  expect_as_modeled(entries, Request { as_of: 2 })
}

test "a later sale might as well have been withdrawn" (generated: List<Entry>, as_of: Day) {
  entries = generated.first_items(12)
  withdrawn = entries.map(entry => {
    if entry.day > as_of { Entry { ..entry, status: :withdrawn } } else { entry }
  })

  dated = report_on(lines_for(entries), Request { as_of })
  undated = report_on(lines_for(withdrawn))
  expect dated[0] == "{undated[0]}\nAs of:       {model.date(as_of)}"
  for at, entry in entries {
    if entry.day <= as_of { expect dated[at + 1] == undated[at + 1] }
  }
}

type LevelAge = Int where 0 <= it <= 2

// A valuation date, a level that's recent enough for it, and any others.
data Market { as_of: Day, age: LevelAge, tenths: Tenths, others: List<Level> }

fn Market.request(self) -> Request {
  var found: List<Level> = [Level { day: max(@as_of - @age, 1), tenths: @tenths }]
  for level in @others.first_items(4) {
    if found.all(other => other.day != level.day) { found.push(level) }
  }

  Request { as_of: @as_of, levels: found }
}

test "a report with an index matches the model" (generated: List<Entry>, market: Market) {
  expect_as_modeled(generated.first_items(12), market.request())
}

// Adjusting can change the order of the prices, so the two ranges may end at different sales.
test "both ranges from many pieces match the model" (sales: List<(Day, u16)>, market: Market) {
  entries = sales.first_items(16).map(((day, cents)) => Entry { ..sale_for(cents), day })
  expect_as_modeled(entries, Market { ..market, as_of: each(market.as_of, 6) }.request())
}

test "the smallest adjusted prices match the model, on each day" {
  small = Entry { ..sale_for(u16(each(1..=16))), day: each(1..=6), money: each(:dollars, :yen) }
  request = Request {
    as_of: 6,
    levels: [Level { day: 2, tenths: 1000 }, Level { day: 6, tenths: 250 }],
  }

  expect_as_modeled([small, small, Entry { ..sale_for(900), day: 6, earlier: 1 }], request)
}

test "no price, rate, premium or level after the valuation date changes anything" (
  generated: List<Entry>,
  other: Entry,
  market: Market,
) {
  entries = generated.first_items(12)
  request = each(market.request(), Request { as_of: market.as_of })
  changed = entries.map(entry => {
    if not entry.is_later(request) { return entry }
    Entry { ..entry, cents: other.cents, money: other.money, basis: other.basis }
  })

  expect report_on(lines_for(changed), request, last_day: market.as_of)
    == report_on(lines_for(entries), request)
}

// With no valuation date, with one, and with an index too. Each names the same records, once each.
fn each_request(entries: [Entry], picks: [Target], market: Market) -> Request {
  named = if entries.is_empty() {
    []
  } else {
    Set.of(picks.first_items(4).map(k => k % entries.size)).keys()
  }

  Request { ..each(Request {}, Request { as_of: market.as_of }, market.request()), named }
}

test "a report with exclusions matches the model" (
  generated: List<Entry>,
  picks: List<Target>,
  market: Market,
) {
  entries = generated.first_items(12)
  expect_as_modeled(entries, each_request(entries, picks, market))
}

test "the ranges from many pieces, with some excluded, match the model" (
  sales: List<(Day, u16)>,
  picks: List<Target>,
  market: Market,
) {
  entries = sales.first_items(16).map(((day, cents)) => Entry { ..sale_for(cents), day })
  expect_as_modeled(entries, each_request(entries, picks, market))
}

test "three records on one day, with one excluded, match the model, whatever they refer to" {
  expect_as_modeled(each_trio(), Request { named: [each(0..3)] })
}

test "an excluded sale's price changes nothing but its own working" (
  generated: List<Entry>,
  picks: List<Target>,
  other: Entry,
  market: Market,
) {
  entries = generated.first_items(12)
  request = each_request(entries, picks, market)
  var changed = copy entries
  for at in request.named {
    changed[at] = Entry {
      ..entries[at],
      cents: other.cents,
      money: other.money,
      basis: other.basis,
    }
  }

  before = report_on(lines_for(entries), request)
  after = report_on(lines_for(changed), request)
  expect after[0] == before[0]
  for at in 0..entries.size {
    if not request.named.has(at) { expect after[at + 1] == before[at + 1] }
  }
}
