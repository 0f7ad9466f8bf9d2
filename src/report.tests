// Compares the way from CSV to report with a slow, plain model.
import ./model { Entry, Status }
import ./premiums
import ./rates
import ./samples

fn model_footing() -> Footing {
  tier_lines = model.tiers.map(tier => {
    since = if tier.since == 0 { "" } else { model.date(tier.since) }
    "{tier.house.name},{tier.code},{since},{model.figure(tier.above)},{tier.percent}"
  })

  rate_lines =
    model.rates.map(rate => "{model.date(rate.day)},{rate.from},{rate.to},{rate.figure()}")
  Footing {
    currency: "USD",
    premiums: premiums.read("house,currency,since,above,percent\n{tier_lines.join("\n")}"),
    rates: rates.read("date,from,to,rate\n{rate_lines.join("\n")}"),
    max_rate_age: 1,
  }
}

fn line_for(at: Int, entry: Entry) -> Text {
  status = if entry.is_sold() { "sold" } else { entry.status.name }
  price = if entry.cents == 0 { "" } else { model.figure(entry.cents) }
  basis = entry.basis.name.trim_prefix("also_")
  earlier = entry.targets().map(k => model.id(k)).join(";")
  sale = "{model.date(entry.day)},{entry.house.name},{status},{price},{entry.money.code},{basis}"
  "{model.id(at)},{sale},{earlier},"
}

fn lines_for(entries: [Entry]) -> List<Text> {
  List.filled_by(entries.size, at => line_for(at, entries[at]))
}

// Returns the report's paragraphs, apart from the cautions, which have their own tests.
fn report_on(lines: [Text]) -> List<Text> {
  footing = model_footing()
  records = samples.records(lines.map(line => line[..]))
  report = write(records, appraisal.appraise(records, footing), footing)
  paragraphs = report.trim_suffix("\n").split_text("\n\n").map(paragraph => Text(paragraph))
  paragraphs.filter(paragraph => not paragraph.starts_with("Cautions\n"))
}

fn expect_as_modeled(entries: [Entry]) {
  expect report_on(lines_for(entries)) == model.paragraphs(entries)
}

fn sale_for(cents: u16) -> Entry {
  Entry {
    day: 2,
    house: :ashby,
    status: :sold,
    cents,
    money: :dollars,
    basis: :total,
    earlier: none,
    also_earlier: none,
  }
}

test "the summary and each record's working match the model" (generated: List<Entry>) {
  expect_as_modeled(generated.first_items(12))
}

// Generated records seldom leave enough pieces for any price to fall outside the range.
test "a range from many pieces matches the model" (generated: List<Entry>, prices: List<u16>) {
  unlinked =
    generated.first_items(8).map(entry => Entry { ..entry, earlier: none, also_earlier: none })
  expect_as_modeled(unlinked + prices.first_items(16).map(cents => sale_for(cents)))
}

// Generated records seldom tie, and their references seldom run in a circle.
test "three records on one day match the model, however they refer to each other" {
  var entries = List<Entry>()
  for at in 0..3 {
    entries.push(Entry {
      ..sale_for(u16(100 + at)),
      status: each(Status.sold, :withdrawn),
      earlier: if each(false, true) { (at + 1) % 3 } else { none },
      also_earlier: if each(false, true) { (at + 2) % 3 } else { none },
    })
  }

  expect_as_modeled(entries)
}

test "nothing that a withdrawn lot lists changes the range" (generated: List<Entry>, other: Entry) {
  entries = generated.first_items(12)
  changed = entries.map(entry => {
    if entry.status is not :withdrawn { return entry }
    Entry { ..other, status: :withdrawn, earlier: entry.earlier, also_earlier: entry.also_earlier }
  })

  expect report_on(lines_for(changed))[0] == report_on(lines_for(entries))[0]
}
