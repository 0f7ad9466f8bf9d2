// Words an appraisal so that a reader can check every figure by hand.
import printf
import ./appraisal { Appraisal, Treatment }
import ./cautions
import ./estimate { Estimate }
import ./lots { Lot }
import ./money { Amount, Currency, Factor }
import ./pricing { Adjustment, Footing, Gap, Premium, Pricing, Working }
import ./rates { Quote }

pub fn write(records: [Lot], outcome: Appraisal, footing: Footing) -> Text {
  var lines = summary(outcome, footing.currency) + valuation_lines(outcome, footing)
  concerns = cautions.list(records, outcome, footing)
  if not concerns.is_empty() { lines.append(["", "Cautions"]) }
  for concern in concerns { lines.push("  - {concern}") }

  for i, lot in records {
    lines.push("")
    lines.push(heading(lot))
    for line in explain(outcome.treatments[i], records, outcome.range, footing) {
      lines.push("  {line}")
    }
  }

  // Descriptions are often pasted from other people's pages, and mustn't control the terminal.
  lines.map(line => "{printf.replace_control_chars(line)}\n").join("")
}

fn cash(amount: Amount, currency: Currency) -> Text { "{currency} {money.show(amount)}" }

fn show_factor(factor: Factor) -> Text { factor.text().without_trailing_zeros() }

fn summary(outcome: Appraisal, currency: Currency) -> List<Text> {
  prices = outcome.treatments.filter_map(each => each.counted_price())
  all_records = outcome.treatments.size.with_noun("record", "records")
  tally = "Counted:     {prices.size.with_commas()} of {all_records}"
  range = outcome.range else return ["Value range: none, since no sale could be counted", tally]
  method = match range.set_aside {
    0 => "from the lowest price to the highest"
    1 => "the middle prices, passing over the lowest and the highest"
    count => "the middle prices, passing over {count.with_commas()} at each end"
  }

  [
    "Value range: {cash(range.low, currency)} to {money.show(range.high)}, with buyer's premium",
    "Median:      {cash(range.median, currency)}",
    tally,
    "Method:      {method}",
  ]
}

fn valuation_lines(outcome: Appraisal, footing: Footing) -> List<Text> {
  date = footing.as_of() else return []
  target = footing.indexing()?.target else return ["As of:       {date}"]
  as_of = "As of:       {date}, at index level {show_factor(target.value)} ({target.date})"
  range = outcome.unadjusted else return [as_of]
  ends = "{cash(range.low, footing.currency)} to {money.show(range.high)}"
  [as_of, "Unadjusted:  {ends}, median {money.show(range.median)}"]
}

fn heading(lot: Lot) -> Text {
  var parts: List<Text> = [lot.id.text]
  if lot.sale() is some(sale) { parts.push("{sale.date}  {sale.house}") }
  if not lot.description.is_empty() { parts.push(lot.description) }
  parts.join("  ")
}

fn explain(treatment: Treatment, records: [Lot], range: Estimate?, footing: Footing) -> List<Text> {
  match treatment {
    :counted(working) => {
      place = placement(working.price(), range else panic("a counted sale makes a range"))
      ["Counted at {cash(working.price(), footing.currency)}, {place}."] + steps(working, footing)
    }
    :unpriced(gap) => ["Left out: {describe_gap(gap, footing)}."]
    :resold(latest, priced) => explain_resale(records[latest], priced, footing)
    :excluded(reason, priced) =>
      ["Left out at your request: {reason}"] + steps_or_gap(priced, footing)
    :sold_later => ["Left out: it sold after the valuation date."]
    :withdrawn(listed) => ["Left out: withdrawn from the auction.{ignored(listed)}"]
    :unsold(listed) => ["Left out: it didn't sell.{ignored(listed)}"]
  }
}

fn placement(total: Amount, range: Estimate) -> Str {
  if total < range.low { return "below the range" }
  if total > range.high { "above the range" } else { "within the range" }
}

fn ignored(listed: Str) -> Text {
  if listed.is_empty() { "" } else { " Its listed figure, {listed}, is ignored." }
}

fn explain_resale(latest: Lot, priced: Pricing, footing: Footing) -> List<Text> {
  sale = latest.sale() else panic("only a sale replaces another")
  verdict = "Left out: the same piece's latest sale is {latest.id.text}, on {sale.date}."
  [verdict] + steps_or_gap(priced, footing)
}

fn steps_or_gap(priced: Pricing, footing: Footing) -> List<Text> {
  match priced {
    :priced(working) => steps(working, footing)
    :unpriced(gap) => ["It isn't restated, since {describe_gap(gap, footing)}."]
  }
}

fn steps(working: Working, footing: Footing) -> List<Text> {
  payment = working.payment
  currency = payment.recorded.currency
  recorded = cash(payment.recorded.amount, currency)
  paid = cash(payment.paid, currency)
  var lines = List<Text>()
  if payment.premium is some(premium) {
    lines.push("{recorded} hammer + {money.show(premium.amount)} premium = {paid}")
    lines.push("The premium is {describe_bands(premium)}.")
  } else {
    lines.push("{recorded} already includes the premium.")
  }

  if payment.quote is some(quote) {
    lines.push("{paid} = {cash(payment.total, footing.currency)}, at {describe_quote(quote)}")
  }

  if working.adjustment is some(Adjustment { from, to, price }) {
    ratio = "{show_factor(to.value)} / {show_factor(from.value)}"
    lines.push(
      "{cash(payment.total, footing.currency)} x {ratio} = "
        + "{cash(price, footing.currency)}, from the index level of {from.date}"
    )
  }

  lines
}

fn describe_bands(premium: Premium) -> Text {
  premium.bands
    .filter(band => band.amount > 0)
    .map(band => "{band.percent.text().without_trailing_zeros()}% of {money.show(band.amount)}")
    .join(" + ")
}

fn describe_quote(quote: Quote) -> Text {
  "{show_factor(quote.rate)} {quote.counter} per {quote.base} ({quote.date})"
}

fn describe_gap(gap: Gap, footing: Footing) -> Text {
  match gap {
    :no_price => "its price wasn't disclosed"
    :unknown_basis => "it isn't known whether its price includes the premium"
    :no_premium(currency) => "there's no {currency} premium for this house on this date"
    :no_rate(currency) => "there's no {currency}/{footing.currency} rate on or before this date"
    :stale_rate(quote) => {
      limit = footing.max_rate_age.with_noun("day", "days")
      "the last {quote.base}/{quote.counter} rate, of {quote.date}, was more than {limit} old"
    }
    :too_large => "its total is too large to work out"
    :rounds_to_zero => "it converts to {cash(0, footing.currency)}"
    :unindexed(:no_level) => "there's no index level on or before this date"
    :unindexed(:stale_level(level, max_age)) => {
      limit = max_age.with_noun("day", "days")
      "the last index level, of {level.date}, was more than {limit} old"
    }
    :adjusts_to_zero => "it's adjusted to {cash(0, footing.currency)}"
  }
}
