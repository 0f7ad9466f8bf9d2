// Restates a recorded price as the total that the buyer paid, in the appraiser's currency.
import time { Date }
import ./lots { Price, Sale }
import ./money { Amount, Currency, Money }
import ./premiums { Premiums }
import ./rates { Quote, Rates }
import ./schedule { Band }

// What every price is restated by.
pub data Footing { currency: Currency, premiums: Premiums, rates: Rates, max_rate_age: Size }

// Each step from the recorded price to the total, kept so that the report can show it.
pub data Working {
  recorded: Price,
  premium: Premium?,  // none if the recorded price includes it
  paid: Amount,       // in the sale's own currency
  quote: Quote?,      // none if that's the appraiser's currency
  total: Amount,
}

pub data Premium { amount: Amount, bands: List<Band> }

// Why a sale can't be restated without guessing.
pub type Gap =
  | no_price
  | unknown_basis
  | no_premium(Currency)
  | no_rate(Currency)
  | stale_rate(Quote)
  | too_large

pub type Pricing = priced(Working) | unpriced(Gap)

pub fn restate(sale: Sale, footing: Footing) -> Pricing {
  claim if result is :priced(working) { is_restated(sale, footing, working) }

  // A total in the right currency needs nothing else, and is taken as it is.
  claim if sale.price is some(price)
      and price.basis is :total
      and price.currency == footing.currency {
    result is :priced(working) and working.total == price.amount
  }

  :priced(work_out(sale, footing) catch gap { return :unpriced(gap) })
}

// The premium is added before converting, because a house's tiers are in the sale's currency.
fn work_out(sale: Sale, footing: Footing) -> Working {
  recorded = sale.price else fail Gap.no_price
  premium = premium_to_add(sale, recorded, footing.premiums)
  paid = Money(recorded.amount).checked_add(premium?.amount else 0) else fail Gap.too_large
  if recorded.currency == footing.currency {
    return Working { recorded, premium, paid, quote: none, total: paid }
  }

  quote = usable_quote(recorded.currency, sale.date, footing)
  total = quote.convert(paid, recorded.currency) else fail Gap.too_large
  Working { recorded, premium, paid, quote, total }
}

fn premium_to_add(sale: Sale, price: Price, premiums: Premiums) -> Premium? {
  match price.basis {
    :total => none
    :unknown => fail Gap.unknown_basis
    :hammer => {
      terms = premiums.find(sale.house, price.currency, sale.date)
        else fail Gap.no_premium(price.currency)
      Premium { amount: terms.premium(price.amount), bands: terms.bands(price.amount) }
    }
  }
}

fn usable_quote(currency: Currency, date: Date, footing: Footing) -> Quote {
  quote = footing.rates.latest(currency, footing.currency, date) else fail Gap.no_rate(currency)
  if time.days_between(quote.date, date) > footing.max_rate_age { fail Gap.stale_rate(quote) }
  quote
}

pub spec fn is_restated(sale: Sale, footing: Footing, working: Working) -> Bool {
  sale.price == working.recorded
    and has_premium_once(sale, footing.premiums, working)
    and is_converted(sale, footing, working)
}

spec fn has_premium_once(sale: Sale, premiums: Premiums, working: Working) -> Bool {
  price = working.recorded
  match price.basis {
    :total => working.paid == price.amount
    :hammer => premiums.find(sale.house, price.currency, sale.date) is some(terms)
      and working.paid.units == price.amount.units + terms.premium(price.amount).units
    :unknown => false
  }
}

spec fn is_converted(sale: Sale, footing: Footing, working: Working) -> Bool {
  currency = working.recorded.currency
  if currency == footing.currency { return working.total == working.paid }
  working.quote is some(quote)
    and quote.is_between(currency, footing.currency)
    and quote.date <= sale.date
    and time.days_between(quote.date, sale.date) <= footing.max_rate_age
    and quote.convert(working.paid, currency) == working.total
}
