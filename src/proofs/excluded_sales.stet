// The lemmas that the claims in excluded_sales.stet are proved by.
part of appraisal

proof fn prices_choose_no_latest_sale(a: [Lot], b: [Lot], as_of: Date?) {
  require a.size == b.size
  require every i, lot in a { b[i] == lot or are_alike_but_for_price(lot, b[i]) }

  claim every i, lot in a {
    pieces.is_latest_sale(a, as_of, lot) == pieces.is_latest_sale(b, as_of, b[i])
  }

  chains.carry_over(a, b, :one_way)
  chains.carry_over(b, a, :one_way)
  chains.carry_over(a, b, :both_ways)
  chains.carry_over(b, a, :both_ways)
  prove every i, lot in a {
    pieces.is_on_last_day(a, as_of, lot) == pieces.is_on_last_day(b, as_of, b[i])
  }

  prove every i, lot in a {
    pieces.is_led_to(a, as_of, lot) == pieces.is_led_to(b, as_of, b[i])
  }
}

proof fn same_counted_prices(a: [Treatment], b: [Treatment]) {
  require a.size == b.size
  require every i in 0..a.size {
    if a[i] is :counted(_) or b[i] is :counted(_) { a[i] == b[i] }
  }

  claim a.filter_map(each => each.counted_price()) == b.filter_map(each => each.counted_price())
  claim a.filter_map(each => each.unadjusted_total())
    == b.filter_map(each => each.unadjusted_total())

  if a.size > 0 { same_counted_prices(a[..a.size - 1], b[..a.size - 1]) }
}
