// Decides how each record is treated, and draws the range from those that count.
part excluded_sales, not_sold_in_time, proofs/excluded_sales, proofs/not_sold_in_time

import time { Date }
import ./chains { Way, are_one_piece, has_chain, refers }
import ./estimate { Estimate }
import ./exclusions { Exclusions }
import ./lots { Lot, Sale, have_distinct_ids }
import ./money { Amount }
import ./pieces
import ./pricing { Footing, Gap, Pricing, Working, is_restated }

pub type Treatment =
  | counted(Working)
  | unpriced(Gap)                    // its piece's latest sale, which can't be restated
  | resold(latest: Size, Pricing)    // replaced by the sale at this position
  | excluded(reason: Text, Pricing)  // at the appraiser's request
  | sold_later                       // after the valuation date
  | withdrawn(listed: Text)
  | unsold(listed: Text)

pub fn Treatment.counted_price(self) -> Amount? {
  // The claims on the range call this too, so a slip here would otherwise change them with it.
  claim match self {
    :counted(working) => result == working.price()
    :unpriced(_) | :resold(_, _) | :excluded(_, _) => result is none
    :sold_later | :withdrawn(_) | :unsold(_) => result is none
  }

  if self is :counted(working) { working.price() } else { none }
}

fn Treatment.unadjusted_total(self) -> Amount? {
  claim if self is :counted(working) { result == working.payment.total } else { result is none }

  if self is :counted(working) { working.payment.total } else { none }
}

pub data Appraisal {
  treatments: List<Treatment>,  // one for each record, in the same order
  range: Estimate?,
  unadjusted: Estimate?,  // from the same sales before the index, or none if there's no index
}

// The claims follow the numbered rules in NOTES.md. The last two only serve other proofs.
pub fn appraise(records: [Lot], footing: Footing, excluded: Exclusions) -> Appraisal {
  claim result.treatments.size == records.size

  // Rules 1, 2, 4 and 11: only sales count, each with its premium once, at a rate of its time, and
  // adjusted once if there's an index. The rest of rule 2 is proved in not_sold_in_time.stet.
  claim every i, lot in records {
    if result.treatments[i] is :counted(working) {
      lot.outcome is :sold(sale) and is_restated(sale, footing, working)
    }
  }

  // Rule 3: if a record counts, no other record of its piece counts, or sold after it and by the
  // valuation date.
  claim every i, a in records {
    every j, b in records {
      if result.treatments[i] is :counted(_) and are_one_piece(records, a, b) and j != i {
        result.treatments[j] is not :counted(_)
          and if a.outcome is :sold(counted) and b.sale_by(footing.as_of()) is some(other) {
            other.date <= counted.date
          }
      }
    }
  }

  // Rule 3: a sale counts, or else can't be priced, exactly when it's its piece's latest and isn't
  // excluded.
  claim if have_distinct_ids(records) {
    every i, lot in records {
      (result.treatments[i] is :counted(_) | :unpriced(_))
        == (pieces.is_latest_sale(records, footing.as_of(), lot)
          and not excluded.reasons.has(lot.id.key))
    }
  }

  // Rule 3: a sale is only replaced by its own piece's latest sale, which counts, can't be priced
  // or is excluded. So a withdrawn lot or a later sale replaces none, and nor does a record that no
  // chain of references connects to it.
  claim every i, lot in records {
    if result.treatments[i] is :resold(k, _) {
      k < records.size
        and result.treatments[k] is :counted(_) | :unpriced(_) | :excluded(_, _)
        and (if have_distinct_ids(records) {
          pieces.is_latest_sale(records, footing.as_of(), records[k])
        })
        and are_one_piece(records, lot, records[k])
    }
  }

  // Rule 5: the range is drawn from the counted prices. Any counted sale gives one, and its ends
  // are among those prices.
  claim result.range == estimate.of(result.treatments.filter_map(each => each.counted_price()))
  claim (result.range is not none) == result.treatments.any(each => each is :counted(_))
  claim if result.range is some(range) {
    result.treatments.any(each => each is :counted(working) and working.price() == range.low)
      and result.treatments.any(each => each is :counted(working) and working.price() == range.high)
  }

  // Rule 5: with an index, the unadjusted range is drawn in the same way from what buyers paid.
  claim result.unadjusted
    == if footing.indexing() is none {
      none
    } else {
      estimate.of(result.treatments.filter_map(each => each.unadjusted_total()))
    }

  claim if result.unadjusted is some(range) {
    result.treatments.any(each => each is :counted(working) and working.payment.total == range.low)
      and result.treatments.any(
        each => each is :counted(working) and working.payment.total == range.high
      )
  }

  // Rule 6: a record that doesn't count is left out for a reason that's true of it.
  claim every i, lot in records {
    match result.treatments[i] {
      :counted(_) | :sold_later => true  // These are under rules 1 and 10.
      :unpriced(gap) => lot.outcome is :sold(sale) and pricing.has_gap(sale, footing, gap)
      :resold(_, priced) | :excluded(_, priced) =>
        lot.outcome is :sold(sale) and pricing.is_right(sale, footing, priced)
      :withdrawn(listed) => lot.outcome == :withdrawn(listed)
      :unsold(listed) => lot.outcome == :unsold(listed)
    }
  }

  // Rule 9: no price counts as nothing, so no range starts there.
  claim every treatment in result.treatments {
    if treatment is :counted(working) { working.price() > 0 }
  }

  claim if result.range is some(range) { range.low > 0 }

  // Rule 10: a sale after the valuation date is left out for that reason, and no other record is.
  claim every i, lot in records {
    (result.treatments[i] is :sold_later)
      == (lot.outcome is :sold(sale)
        and footing.valuation is some(valuation)
        and sale.date > valuation.date)
  }

  // Rule 10: nothing that goes into a counted price is dated after the valuation date. Its premium
  // is that of the sale's own date, as the claim for rule 1 says.
  claim every i, lot in records {
    if result.treatments[i] is :counted(working) and footing.valuation is some(valuation) {
      lot.outcome is :sold(sale)
        and sale.date <= valuation.date
        and (if working.payment.quote is some(quote) { quote.date <= valuation.date })
        and (if working.adjustment is some(adjustment) {
          adjustment.from.date <= valuation.date and adjustment.to.date <= valuation.date
        })
    }
  }

  // Rule 12: a sale by the valuation date that the appraiser names is left out with the reason
  // given, whether or not it's its piece's latest or can be priced. No other record is. That its
  // price never affects the range is proved in excluded_sales.stet.
  claim every i, lot in records {
    if result.treatments[i] is :excluded(reason, _) {
      lot.is_sold_by(footing.as_of()) and excluded.reasons.get(lot.id.key) == reason
    } else {
      not (lot.is_sold_by(footing.as_of()) and excluded.reasons.has(lot.id.key))
    }
  }

  // These two state no rule. They let this module's parts compare two appraisals, by naming the
  // calls that decide whether a record counts, and at what price.
  claim every i, lot in records {
    (result.treatments[i] is :counted(_))
      == (lot.outcome is :sold(sale)
        and pieces.standings(records, footing.as_of())[i].latest == i
        and not excluded.reasons.has(lot.id.key)
        and pricing.restate(sale, footing) is :priced(_))
  }

  claim every i, lot in records {
    if result.treatments[i] is :counted(working) and lot.outcome is :sold(sale) {
      pricing.restate(sale, footing) == :priced(working)
    }
  }

  standings = pieces.standings(records, footing.as_of())
  treatments =
    List.filled_by(records.size, i => treat(records[i], i, standings[i].latest, footing, excluded))
  range = estimate.of(treatments.filter_map(each => each.counted_price()))
  if footing.indexing() is none { return Appraisal { treatments, range, unadjusted: none } }
  unadjusted = estimate.of(treatments.filter_map(each => each.unadjusted_total()))
  Appraisal { treatments, range, unadjusted }
}

// A piece whose latest sale is excluded, or can't be priced, doesn't fall back on an earlier one.
fn treat(
  lot: Lot,
  position: Size,
  latest_sale: Size?,
  footing: Footing,
  excluded: Exclusions,
) -> Treatment {
  match lot.outcome {
    :withdrawn(listed) => :withdrawn(listed)
    :unsold(listed) => :unsold(listed)
    :sold(sale) => {
      if not sale.is_made_by(footing.as_of()) { return :sold_later }
      latest = latest_sale else panic("a piece that sold has a latest sale")
      priced = pricing.restate(sale, footing)
      if excluded.reason_for(lot) is some(reason) { return :excluded(reason, priced) }
      if latest != position { return :resold(latest, priced) }
      match priced {
        :priced(working) => :counted(working)
        :unpriced(gap) => :unpriced(gap)
      }
    }
  }
}
