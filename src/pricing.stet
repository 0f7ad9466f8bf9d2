// Restates a recorded price as the total that the buyer paid, in the appraiser's currency. With an
// index, it then brings that up to the valuation date.
import time { Date }
import ./levels { Lack, Level }
import ./lots { Price, Sale }
import ./money { Amount, Currency, Money }
import ./premiums { Premiums, Terms }
import ./rates { Quote, Rates }
import ./schedule { Band, Schedule }
import ./valuation { Indexing, Valuation }

// What every price is restated by.
pub data Footing {
  currency: Currency,
  premiums: Premiums,
  rates: Rates,
  max_rate_age: Size,
  valuation: Valuation? = none,
}

// Claims call these two as well, so a slip in either would otherwise change them with it.
pub fn Footing.as_of(self) -> Date? {
  claim if @valuation is some(valuation) { result == valuation.date } else { result is none }

  @valuation?.date
}

pub fn Footing.indexing(self) -> read Indexing? {
  claim if @valuation is some(valuation) { result == valuation.indexing } else { result is none }

  if @valuation is some(valuation) and valuation.indexing is some(indexing) {
    indexing
  } else {
    none
  }
}

// Each step from the recorded price to the one that counts, kept so that the report can show it.
pub data Working {
  payment: Payment,
  adjustment: Adjustment?,  // none if there's no index
}

// What the buyer paid.
pub data Payment {
  recorded: Price,
  premium: Premium?,  // none if the recorded price includes it
  paid: Amount,       // in the sale's own currency
  quote: Quote?,      // none if that's the appraiser's currency
  total: Amount,      // in the appraiser's currency
}

pub data Premium { amount: Amount, bands: List<Band> }

// `price` is a total that's been brought from the sale date's level to the valuation date's.
pub data Adjustment { from: Level, to: Level, price: Amount }

// Returns the price that counts, if the sale does.
pub fn Working.price(self) -> Amount {
  // Claims call this too, so a slip here would otherwise change them with it.
  claim result == if @adjustment is some(adjustment) { adjustment.price } else { @payment.total }

  @adjustment?.price else @payment.total
}

// Why a sale can't be restated without guessing.
pub type Gap =
  | no_price
  | unknown_basis
  | no_premium(Currency)
  | no_rate(Currency)
  | stale_rate(Quote)
  | too_large
  | rounds_to_zero
  | unindexed(Lack)
  | adjusts_to_zero

pub type Pricing = priced(Working) | unpriced(Gap)

pub fn restate(sale: Sale, footing: Footing) -> Pricing {
  claim is_right(sale, footing, result)

  // A total in the right currency needs nothing else, and is taken as it is, until it's adjusted.
  claim if sale.price is some(price)
      and price.basis is :total
      and price.currency == footing.currency {
    match result {
      :priced(working) => working.payment.total == price.amount
        and (footing.indexing() is not none or working.price() == price.amount)
      :unpriced(_) => footing.indexing() is not none
    }
  }

  working = work_out(sale, footing) catch gap { return :unpriced(gap) }
  :priced(working)
}

// Fails with the first Gap that it meets, so the index's come after all the others.
fn work_out(sale: Sale, footing: Footing) -> Working {
  payment = find_payment(sale, footing)
  adjustment = adjust(payment.total, sale.date, footing)
  Working { payment, adjustment }
}

// The premium is added before converting, because a house's tiers are in the sale's currency.
fn find_payment(sale: Sale, footing: Footing) -> Payment {
  recorded = sale.price else fail Gap.no_price
  premium = premium_to_add(sale, recorded, footing.premiums)
  paid = Money(recorded.amount).checked_add(premium?.amount else 0) else fail Gap.too_large
  quote = quote_to_use(recorded.currency, sale.date, footing)
  total = convert(paid, recorded.currency, quote)
  payment = Payment { recorded, premium, paid, quote, total }
  if payment.total == 0 { fail Gap.rounds_to_zero }
  payment
}

fn premium_to_add(sale: Sale, price: Price, premiums: Premiums) -> Premium? {
  match price.basis {
    :total => none
    :unknown => fail Gap.unknown_basis
    :hammer => {
      terms = premiums.find(sale.house, price.currency, sale.date)
        else fail Gap.no_premium(price.currency)
      Premium { amount: terms.premium(price.amount), bands: terms.bands(price.amount) }
    }
  }
}

fn quote_to_use(currency: Currency, date: Date, footing: Footing) -> Quote? {
  if currency == footing.currency { return none }
  quote = footing.rates.latest(currency, footing.currency, date) else fail Gap.no_rate(currency)
  if time.days_between(quote.date, date) > footing.max_rate_age { fail Gap.stale_rate(quote) }
  quote
}

fn convert(paid: Amount, currency: Currency, quote: Quote?) -> Amount {
  rate = quote else return paid
  rate.convert(paid, currency) else fail Gap.too_large
}

fn adjust(total: Amount, date: Date, footing: Footing) -> Adjustment? {
  indexing = try footing.indexing()
  level = indexing.index.level_on(date) catch lack { fail Gap.unindexed(lack) }
  price = levels.adjust(total, level, indexing.target) else fail Gap.too_large
  if price == 0 { fail Gap.adjusts_to_zero }
  Adjustment { from: level, to: indexing.target, price }
}

// A sale is either restated, or left out for a reason that's true. So if it has a price, a premium,
// a rate and a level that can be used, and its total is at least a cent and can be held, it's
// priced.
pub spec fn is_right(sale: Sale, footing: Footing, pricing: Pricing) -> Bool {
  match pricing {
    :priced(working) => is_restated(sale, footing, working) and working.price() > 0
    :unpriced(gap) => has_gap(sale, footing, gap)
  }
}

pub spec fn is_restated(sale: Sale, footing: Footing, working: Working) -> Bool {
  is_as_paid(sale, footing, working.payment) and is_adjusted_once(sale, footing, working)
}

// True if the steps before the index are right.
spec fn is_as_paid(sale: Sale, footing: Footing, payment: Payment) -> Bool {
  sale.price == payment.recorded
    and has_premium_once(sale, footing.premiums, payment)
    and is_converted(sale, footing, payment)
}

// The premium that's shown is the one that was added.
spec fn has_premium_once(sale: Sale, premiums: Premiums, payment: Payment) -> Bool {
  price = payment.recorded
  match price.basis {
    :total => payment.premium is none and payment.paid == price.amount
    :hammer => payment.premium is some(premium)
      and is_due(premium, sale, price, premiums)
      and payment.paid.units == price.amount.units + premium.amount.units
    :unknown => false
  }
}

// The bands are the bid's, by the house's tiers of the time, and they come to the premium.
spec fn is_due(premium: Premium, sale: Sale, price: Price, premiums: Premiums) -> Bool {
  premium.amount.units == schedule.charged_units(premium.bands) and any terms: Schedule {
    premiums.is_in_effect(terms, sale.house, price.currency, sale.date)
      and terms.splits(price.amount, premium.bands)
  }
}

// The rate that's shown is the one that was used.
spec fn is_converted(sale: Sale, footing: Footing, payment: Payment) -> Bool {
  currency = payment.recorded.currency
  if currency == footing.currency {
    return payment.quote is none and payment.total == payment.paid
  }

  payment.quote is some(quote)
    and footing.rates.is_newest(quote, currency, footing.currency, sale.date)
    and time.days_between(quote.date, sale.date) <= footing.max_rate_age
    and payment.total.units == quote.converted_units(payment.paid.units, currency)
}

// The levels that are shown are the ones that were used, and with no index nothing is adjusted.
spec fn is_adjusted_once(sale: Sale, footing: Footing, working: Working) -> Bool {
  valuation = footing.valuation else return working.adjustment is none
  indexing = valuation.indexing else return working.adjustment is none
  working.adjustment is some(Adjustment { from, to, price })
    and indexing.index.gives(from, sale.date)
    and indexing.index.gives(to, valuation.date)
    and to == indexing.target
    and price.units == levels.adjusted_units(working.payment.total.units, from, to)
}

pub spec fn has_gap(sale: Sale, footing: Footing, gap: Gap) -> Bool {
  price = sale.price else return gap is :no_price
  is_foreign = price.currency != footing.currency
  match gap {
    :no_price => false
    :unknown_basis => price.basis is :unknown
    :no_premium(currency) => price.basis is :hammer
      and currency == price.currency
      and every terms: Terms {
        not footing.premiums.offers(terms, sale.house, currency, sale.date)
      }
    :no_rate(currency) => is_foreign and currency == price.currency and every quote: Quote {
      not footing.rates.offers(quote, currency, footing.currency, sale.date)
    }
    :stale_rate(quote) => is_foreign
      and footing.rates.is_newest(quote, price.currency, footing.currency, sale.date)
      and time.days_between(quote.date, sale.date) > footing.max_rate_age
    :too_large => adjusts_to(sale, footing, units => units > Int.max_value()) or match price.basis {
      :total => is_too_large(price.amount.units, price.currency, sale.date, footing)
      :hammer => any premium: Premium {
        is_due(premium, sale, price, footing.premiums)
          and is_too_large(
            price.amount.units + premium.amount.units,
            price.currency,
            sale.date,
            footing,
          )
      }
      :unknown => false
    }
    :rounds_to_zero => any payment: Payment {
      is_as_paid(sale, footing, payment) and payment.total == 0
    }
    :unindexed(lack) => footing.indexing() is some(indexing)
      and indexing.index.lacks(lack, sale.date)
      and any payment: Payment { is_as_paid(sale, footing, payment) and payment.total > 0 }
    :adjusts_to_zero => adjusts_to(sale, footing, units => units == 0)
  }
}

// True if the sale has no gap before it's adjusted, and its adjusted price passes the test.
spec fn adjusts_to(sale: Sale, footing: Footing, passes: fn(Int) -> Bool) -> Bool {
  footing.indexing() is some(indexing) and any payment: Payment {
    is_as_paid(sale, footing, payment) and payment.total > 0 and any level: Level {
      indexing.index.gives(level, sale.date)
        and passes(levels.adjusted_units(payment.total.units, level, indexing.target))
    }
  }
}

spec fn is_too_large(units: Int, currency: Currency, date: Date, footing: Footing) -> Bool {
  units > Int.max_value()
    or (currency != footing.currency and any quote: Quote {
      footing.rates.is_newest(quote, currency, footing.currency, date)
        and quote.converted_units(units, currency) > Int.max_value()
    })
}
