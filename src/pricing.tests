import ./samples

fn restated(date: Str, price: Str) -> Pricing {
  records = samples.records(["a,{date},A,sold,{price},,"])
  restate(records[0].sale() else panic("it sold"), samples.footing())
}

test "a sale comes to the same total whether or not its record includes the premium" {
  expect restated("2026-01-01", each("2000,GBP,hammer", "2450,GBP,total")) is :priced(working)
    and (working.payment.paid, working.price()) == (2450, 4900)
}

test "tiers apply in the sale's currency, before it's converted" {
  expect restated("2026-01-01", "1000,GBP,hammer") is :priced(working) and working.price() == 2500
}

test "a rate is good for the allowed number of days after its date, and not before it" {
  expect restated("2026-02-01", "1,GBP,total") is :priced(_)
  expect restated("2026-02-02", "1,GBP,total") is :unpriced(:stale_rate(_))
  expect restated("2025-12-31", "1,GBP,total") == :unpriced(:no_rate("GBP"))
}

test "nothing is guessed" {
  expect restated("2026-01-01", ",,") == :unpriced(:no_price)
  expect restated("2026-01-01", "1,USD,unknown") == :unpriced(:unknown_basis)
  expect restated("2026-01-01", "1,USD,hammer") == :unpriced(:no_premium("USD"))
  expect restated("2026-01-01", "1,EUR,total") == :unpriced(:no_rate("EUR"))
}

test "a total too large to hold is a gap, and not a crash" {
  expect restated("2026-01-01", "90000000000000000,GBP,{each("hammer", "total")}")
    == :unpriced(:too_large)
}

// Restates a sale as of the end of 2026, when the index stands at 150.
fn indexed(date: Str, price: Str) -> Pricing {
  index = levels.read("date,level\n2020-01-01,1000\n2026-01-01,100\n2026-12-01,150", 366)
  valuation = Valuation.indexed(samples.date("2026-12-31"), index)
  records = samples.records(["a,{date},A,sold,{price},,"])
  restate(records[0].sale() else panic("it sold"), Footing { ..samples.footing(), valuation })
}

test "the index applies after the premium and the conversion" {
  expect indexed("2026-01-01", each("2000,GBP,hammer", "2450,GBP,total")) is :priced(working)
    and (working.payment.paid, working.payment.total, working.price()) == (2450, 4900, 7350)
}

test "the index's gaps are looked for after the others" {
  expect indexed("2019-12-31", "1,GBP,total") == :unpriced(:no_rate("GBP"))
  expect indexed("2019-12-31", "1,USD,total") == :unpriced(:unindexed(:no_level))
  expect indexed("2025-12-31", "1,USD,total") is :unpriced(:unindexed(:stale_level(_, 366)))
  expect indexed("2020-01-01", "0.03,USD,total") == :unpriced(:adjusts_to_zero)
  expect indexed("2020-01-01", "0.04,USD,total") is :priced(working) and working.price() == 0.01
}

test "an adjusted price too large to hold is a gap too" {
  expect indexed("2026-01-01", "90000000000000000,USD,total") == :unpriced(:too_large)
  expect indexed("2026-12-01", "90000000000000000,USD,total") is :priced(_)
}
