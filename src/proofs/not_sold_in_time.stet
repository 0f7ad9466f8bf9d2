// The lemmas that the claims in not_sold_in_time.stet are proved by.
part of appraisal

proof fn same_latest_sales(a: [Lot], b: [Lot], as_of: Date?) {
  require sales(a, as_of) == sales(b, as_of)
  require have_same_chains(a, b, as_of, :one_way), have_same_chains(a, b, as_of, :both_ways)

  claim every lot in a {
    pieces.is_latest_sale(a, as_of, lot) == pieces.is_latest_sale(b, as_of, lot)
  }

  prove every lot in b {
    if lot.is_sold_by(as_of) { sales(a, as_of).has(lot) and a.has(lot) }
  }

  prove every lot in sales(a, as_of) {
    pieces.is_on_last_day(a, as_of, lot) == pieces.is_on_last_day(b, as_of, lot)
  }

  prove every lot in sales(a, as_of) {
    pieces.is_led_to(a, as_of, lot) == pieces.is_led_to(b, as_of, lot)
  }
}

proof fn same_prices(a: [Lot], of_a: [Treatment], b: [Lot], of_b: [Treatment], as_of: Date?) {
  require of_a.size == a.size, of_b.size == b.size, sales(a, as_of) == sales(b, as_of)
  require every i, lot in a { lot.is_sold_by(as_of) or of_a[i] is not :counted(_) }
  require every j, lot in b { lot.is_sold_by(as_of) or of_b[j] is not :counted(_) }
  require every i in 0..a.size {
    every j in 0..b.size {
      if a[i] == b[j] { of_a[i].counted_price() == of_b[j].counted_price() }
    }
  }

  claim of_a.filter_map(each => each.counted_price())
    == of_b.filter_map(each => each.counted_price())

  decreases a.size + b.size

  i = a.size - 1
  j = b.size - 1
  if i >= 0 and not a[i].is_sold_by(as_of) {
    same_prices(a[..i], of_a[..i], b, of_b, as_of)
  } else if j >= 0 and not b[j].is_sold_by(as_of) {
    same_prices(a, of_a, b[..j], of_b[..j], as_of)
  } else if i >= 0 and j >= 0 {
    same_prices(a[..i], of_a[..i], b[..j], of_b[..j], as_of)
  }
}

proof fn same_sales(a: [Lot], b: [Lot], as_of: Date?) {
  require a.size == b.size
  require every i, lot in a {
    b[i] == lot or (not lot.is_sold_by(as_of) and not b[i].is_sold_by(as_of))
  }

  claim sales(a, as_of) == sales(b, as_of)

  if a.size > 0 { same_sales(a[..a.size - 1], b[..a.size - 1], as_of) }
}

proof fn same_references(a: [Lot], b: [Lot], as_of: Date?) {
  require every from: Text {
    every to: Text { refers(a, from, to) == refers(b, from, to) }
  }

  claim every way: Way { have_same_chains(a, b, as_of, way) } by {
    chains.carry_over(a, b, way)
    chains.carry_over(b, a, way)
  }
}

// `all` has one reference more than `rest`, from `end`, which is in no other.
proof fn same_chains_without(
  all: [Lot],
  rest: [Lot],
  as_of: Date?,
  end: Str,
  named: Str,
  way: Way,
) {
  require every from: Text {
    every to: Text {
      refers(all, from, to) == (refers(rest, from, to) or (from == end and to == named))
    }
  }

  require every other: Text {
    not refers(rest, end, other) and not refers(rest, other, end)
  }

  require every lot in sales(all, as_of) { lot.id.key != end }

  claim have_same_chains(all, rest, as_of, way)

  chains.carry_over(rest, all, way)
  prove every from in sales(all, as_of) {
    every to in sales(all, as_of) {
      if has_chain(all, way, from.id.key, to.id.key) {
        has_chain(rest, way, from.id.key, to.id.key)
      }
    }
  } by {
    chains.begin(rest, way, from.id.key)
    chains.extend_all(rest, way, from.id.key)
    chains.follow(all, way, from.id.key, to.id.key, key => if key == end {
      named != end and has_chain(rest, way, from.id.key, named)
    } else {
      has_chain(rest, way, from.id.key, key)
    })
  }
}
