// Proves that an excluded sale's price never affects the range, and that excluding a record changes
// the treatment of no other.
part of appraisal

// Two files that differ only in the prices of excluded sales have the same ranges and medians.
pub proof fn an_excluded_price_is_ignored(
  a: [Lot],
  b: [Lot],
  footing: Footing,
  excluded: Exclusions,
) {
  require have_distinct_ids(a), a.size == b.size
  require every i, lot in a {
    b[i] == lot or (excluded.reasons.has(lot.id.key) and are_alike_but_for_price(lot, b[i]))
  }

  claim if appraise(a, footing, excluded) returns x and appraise(b, footing, excluded) returns y {
    x.range == y.range and x.unadjusted == y.unadjusted
  }

  prices_choose_no_latest_sale(a, b, footing.as_of())
  if appraise(a, footing, excluded) returns x and appraise(b, footing, excluded) returns y {
    prove every i in 0..a.size {
      (x.treatments[i] is :counted(_) | :unpriced(_))
        == (y.treatments[i] is :counted(_) | :unpriced(_))
    }

    prove every i in 0..a.size {
      (x.treatments[i] is :counted(_)) == (y.treatments[i] is :counted(_))
    }

    same_counted_prices(x.treatments, y.treatments)
  }
}

pub spec fn are_alike_but_for_price(a: Lot, b: Lot) -> Bool {
  a.outcome is :sold(sale)
    and b.outcome is :sold(other)
    and b == Lot { ..a, outcome: :sold(Sale { ..sale, price: other.price }) }
}

// A record that isn't named is treated as it would be with no exclusions at all. So no sale stands
// in for an excluded one, and none is lost with it.
pub proof fn other_records_are_unaffected(records: [Lot], footing: Footing, excluded: Exclusions) {
  claim if appraise(records, footing, excluded) returns x
      and appraise(records, footing, Exclusions {}) returns y {
    every i, lot in records {
      if not (lot.is_sold_by(footing.as_of()) and excluded.reasons.has(lot.id.key)) {
        x.treatments[i] == y.treatments[i]
      }
    }
  }
}
