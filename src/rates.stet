// The appraiser's dated exchange rates.
import time { Date }
import ./contradictions { SeenFactors }
import ./money { Amount, Currency, Factor, Money, Ratio }
import ./rows { Row }
import ./sheet

// On `date`, one unit of `base` bought `rate` units of `counter`.
pub data Quote { date: Date, base: Currency, counter: Currency, rate: Factor }

// Converts an amount in one of the quote's currencies to the other, to the nearest cent. Returns
// none if that's too large to hold.
pub fn Quote.convert(self, amount: Amount, currency: Currency) -> Amount? {
  // The result is within half a cent of the exact value.
  claim if result is some(value) and currency == @base {
    2 * (value.units * 1_000_000_000_000 - amount.units * @rate.units).abs() <= 1_000_000_000_000
  }

  claim if result is some(value) and currency != @base {
    2 * (value.units * @rate.units - amount.units * 1_000_000_000_000).abs() <= @rate.units
  }

  // A half goes up, and only a result that's too large is refused.
  claim match result {
    some(value) => value.units == @converted_units(amount.units, currency)
    none => @converted_units(amount.units, currency) > Int.max_value()
  }

  if currency == @base {
    Amount.of(try Money(amount).mul(Ratio(@rate), :half_up))
  } else {
    Amount.of(try Money(amount).mul_div_decimal(Ratio(1), Ratio(@rate), :half_up))
  }
}

pub spec fn Quote.converted_units(self, units: Int, currency: Currency) -> Int {
  if currency == @base {
    (2 * units * @rate.units + 1_000_000_000_000) / 2_000_000_000_000
  } else {
    (2 * units * 1_000_000_000_000 + @rate.units) / (2 * @rate.units)
  }
}

pub type Rates { by_pair: Map<(Currency, Currency), List<Quote>> }
  claim every pair, quotes in @by_pair {
    every quote in quotes { (quote.base, quote.counter) == pair }
  }

  claim every _, quotes in @by_pair { are_in_order(quotes) }

spec fn are_in_order(quotes: [Quote]) -> Bool {
  every j in 0..quotes.size {
    every i in 0..j { quotes[i].date <= quotes[j].date }
  }
}

pub spec fn Rates.has(self, quote: Quote) -> Bool {
  @by_pair.get((quote.base, quote.counter)) is some(quotes) and quotes.has(quote)
}

// True if the quote is one of these, is between the two currencies, and isn't after the date.
pub spec fn Rates.offers(self, quote: Quote, a: Currency, b: Currency, date: Date) -> Bool {
  @has(quote)
    and ((quote.base == a and quote.counter == b) or (quote.base == b and quote.counter == a))
    and quote.date <= date
}

// True if the quote is on offer, and no other is newer, or is as new and in a better direction.
pub spec fn Rates.is_newest(
  self,
  quote: Quote,
  source: Currency,
  target: Currency,
  date: Date,
) -> Bool {
  @offers(quote, source, target, date) and every other: Quote {
    if @offers(other, source, target, date) {
      other.date < quote.date
        or (other.date == quote.date and (quote.base == source or other.base != source))
    }
  }
}

pub fn Rates.of(quotes: [Quote]) -> Rates {
  // No rate is lost, and none is made up.
  claim every quote: Quote { result.has(quote) == quotes.has(quote) }

  in_order = quotes.sorted_by(quote => quote.date)
  by_pair = in_order.group_by(quote => (quote.base, quote.counter))
  prove every pair, group in by_pair {
    are_in_order(group) and every quote in group { in_order.has(quote) }
  } by {
    filter_keeps_order(in_order, quote => (quote.base, quote.counter) == pair)
  }

  prove every quote in in_order { quotes.has(quote) }
  Rates { by_pair }
}

proof fn filter_keeps_order(quotes: [Quote], keep: fn(Quote) -> Bool) {
  require are_in_order(quotes)

  claim are_in_order(quotes.filter(keep))
  claim every quote in quotes.filter(keep) { quotes.has(quote) }

  if quotes.size > 0 { filter_keeps_order(quotes[..quotes.size - 1], keep) }
}

// Returns the newest quote between two currencies that isn't after the date. If that day has one in
// each direction, it's the one from `source` to `target`.
pub fn Rates.latest(self, source: Currency, target: Currency, date: Date) -> Quote? {
  claim match result {
    some(quote) => @is_newest(quote, source, target, date)
    none => every quote: Quote { not @offers(quote, source, target, date) }
  }

  direct = @latest_from(source, target, date)
  inverse = @latest_from(target, source, date) else return direct
  if direct is some(quote) and quote.date >= inverse.date { quote } else { inverse }
}

fn Rates.latest_from(self, base: Currency, counter: Currency, date: Date) -> Quote? {
  quotes = try @by_pair.get((base, counter))
  quotes[..quotes.partition_point(quote => quote.date <= date)].last()
}

pub fn read(text: Str) -> Rates {
  var quotes = List<Quote>(), seen = SeenFactors<(Date, Currency, Currency)>("rate")
  sheet.each_row(text, ["date", "from", "to", "rate"], row => {
    quote = read_quote(row)
    seen.add((quote.date, quote.base, quote.counter), quote.rate, row)
    quotes.push(quote)
  })

  Rates.of(quotes)
}

fn read_quote(row: Row) -> Quote {
  base = row.currency("from")
  counter = row.currency("to")
  rate = row.factor("rate")
  if base == counter and rate != 1 { fail row.mistake("from and to are the same currency") }
  Quote { date: row.date("date"), base, counter, rate }
}
