// Each auction house's buyer's premium, by currency and by when it took effect.
import time { Date }
import ./money { Amount, Currency }
import ./rows { Row }
import ./schedule { Hundredths, Percent, Schedule, Tier }
import ./sheet
import ./spelling

// Terms with no date apply until the house's first dated ones.
pub data Terms { since: Date?, schedule: Schedule }

pub type Premiums { terms: Map<Saleroom, List<Terms>> }

// A house's tiers are amounts of money, so it has separate terms for each currency.
data Saleroom { house_key: Text, currency: Currency }

fn saleroom(house: Str, currency: Currency) -> Saleroom {
  Saleroom { house_key: spelling.key(house), currency }
}

pub fn Premiums.new() -> Premiums { Premiums { terms: Map() } }

// True if the terms are this house's, are for this currency, and had begun by the date.
pub spec fn Premiums.offers(
  self,
  terms: Terms,
  house: Str,
  currency: Currency,
  date: Date,
) -> Bool {
  @terms.get(Saleroom { house_key: spelling.key(house), currency }) is some(history)
    and history.has(terms)
    and if terms.since is some(since) { since <= date }
}

// True if the schedule is that of terms on offer, which no others had replaced by the date.
pub spec fn Premiums.is_in_effect(
  self,
  schedule: Schedule,
  house: Str,
  currency: Currency,
  date: Date,
) -> Bool {
  any terms: Terms {
    @offers(terms, house, currency, date) and terms.schedule == schedule and every other: Terms {
      if @offers(other, house, currency, date) and other.since is some(other_since) {
        terms.since is some(since) and other_since <= since
      }
    }
  }
}

// Returns the schedule that was in effect on the date.
pub fn Premiums.find(self, house: Str, currency: Currency, date: Date) -> Schedule? {
  claim match result {
    some(schedule) => @is_in_effect(schedule, house, currency, date)
    none => every terms: Terms { not @offers(terms, house, currency, date) }
  }

  history = try @terms.get(saleroom(house, currency))
  in_effect = history.filter(terms => terms.first_day() <= date.day_number())
  in_effect.max_by(terms => terms.first_day())?.schedule
}

fn Terms.first_day(self) -> Int {
  if @since is some(date) { date.day_number() } else { Int.min_value() }
}

pub fn read(text: Str) -> Premiums {
  var by_terms = Map<(Saleroom, Date?), Map<Amount, (Percent, Row)>>()
  var last_since = Map<Saleroom, Date?>()
  sheet.each_row(text, ["house", "currency", "since", "above", "percent"], row => {
    since = if row.is_blank("since") { none } else { row.date("since") }
    room = saleroom(row.name("house"), row.currency("currency"))
    above = read_above(row)

    // This may be a tier of the dated set, whose date wasn't repeated. The file can't show which.
    if since is none and above > 0 and last_since.get(room) is some(some(_)) {
      fail row.mistake(
        "since is blank, but the tier before it for this house and currency has a date. "
          + "Fill in its since, or move it under the other undated tiers"
      )
    }

    last_since[room] = since
    edit tiers = by_terms.get_or_insert((room, since), Map())
    if tiers.has(above) {
      fail row.mistake("another tier for this house, currency and date starts at the same amount")
    }

    tiers[above] = (read_percent(row), row)
  })

  var premiums = Premiums.new()
  for (room, since), tiers in by_terms {
    premiums.terms.get_or_insert(room, []).push(Terms { since, schedule: to_schedule(tiers) })
  }

  premiums
}

// A tier may be on any row, so a missing first one only shows once the whole file has been read.
fn to_schedule(by_start: Map<Amount, (Percent, Row)>) -> Schedule {
  var tiers = List<Tier>()
  for above in by_start.keys().sorted() {
    (percent, row) = by_start[above]
    if tiers.is_empty() and above != 0 {
      fail row.mistake("the lowest tier for this house, currency and date has to start at 0")
    }

    tiers.push(Tier { above, percent })
  }

  Schedule { tiers }
}

fn read_above(row: Row) -> Amount {
  if row.is_blank("above") { 0 } else { row.amount("above") }
}

fn read_percent(row: Row) -> Percent {
  text = row.text("percent")
  digits = text.trim_suffix("%").trim()
  percent = (Percent.of(money.parse_decimal<Hundredths>(digits)) catch _ { none })
    else fail row.unexpected("percent", "from 0 to 100, such as 26.5")

  // A spreadsheet may save 25% as 0.25.
  if 0 < percent < 1 and not text.ends_with("%") {
    fail row.unexpected("percent", "a percentage, such as 25 for a quarter, or end with %")
  }

  percent
}
