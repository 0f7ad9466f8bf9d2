import ./samples

fn restated(date: Str, price: Str, footing: Footing) -> Pricing {
  records = samples.records(["a,{date},A,sold,{price},,"])
  restate(records[0].sale() else panic("it sold"), footing)
}

test "a sale comes to the same total whether or not its record includes the premium" {
  expect restated("2026-01-01", each("2000,GBP,hammer", "2450,GBP,total"), samples.footing())
      is :priced(working)
    and (working.payment.paid, working.price()) == (2450, 4900)
}

test "tiers apply in the sale's currency, before it's converted" {
  expect restated("2026-01-01", "1000,GBP,hammer", samples.footing()) is :priced(working)
    and working.price() == 2500
}

test "a rate is good for the allowed number of days after its date, and not before it" {
  expect restated("2026-02-01", "1,GBP,total", samples.footing()) is :priced(_)
  expect restated("2026-02-02", "1,GBP,total", samples.footing()) is :unpriced(:stale_rate(_))
  expect restated("2025-12-31", "1,GBP,total", samples.footing()) == :unpriced(:no_rate("GBP"))
}

test "nothing is guessed" {
  expect restated("2026-01-01", ",,", samples.footing()) == :unpriced(:no_price)
  expect restated("2026-01-01", "1,USD,unknown", samples.footing()) == :unpriced(:unknown_basis)
  expect restated("2026-01-01", "1,USD,hammer", samples.footing()) == :unpriced(:no_premium("USD"))
  expect restated("2026-01-01", "1,EUR,total", samples.footing()) == :unpriced(:no_rate("EUR"))
}

test "a total too large to hold is a gap, and not a crash" {
  expect restated(
    "2026-01-01",
    "90000000000000000,GBP,{each("hammer", "total")}",
    samples.footing(),
  ) == :unpriced(:too_large)
}

// As of the end of 2026, when the index stands at 150.
fn with_index() -> Footing {
  samples.indexed_footing("2026-12-31", "2020-01-01,1000\n2026-01-01,100\n2026-12-01,150")
}

test "the index applies after the premium and the conversion" {
  expect restated("2026-01-01", each("2000,GBP,hammer", "2450,GBP,total"), with_index())
      is :priced(working)
    and (working.payment.paid, working.payment.total, working.price()) == (2450, 4900, 7350)
}

test "the index's gaps are looked for after the others" {
  expect restated("2019-12-31", "1,GBP,total", with_index()) == :unpriced(:no_rate("GBP"))
  expect restated("2019-12-31", "1,USD,total", with_index()) == :unpriced(:unindexed(:no_level))
  expect restated("2025-12-31", "1,USD,total", with_index())
    is :unpriced(:unindexed(:stale_level(_, 366)))
  expect restated("2020-01-01", "0.03,USD,total", with_index()) == :unpriced(:adjusts_to_zero)
  expect restated("2020-01-01", "0.04,USD,total", with_index()) is :priced(working)
    and working.price() == 0.01
}

test "an adjusted price too large to hold is a gap too" {
  expect restated("2026-01-01", "90000000000000000,USD,total", with_index())
    == :unpriced(:too_large)
  expect restated("2026-12-01", "90000000000000000,USD,total", with_index()) is :priced(_)
}
