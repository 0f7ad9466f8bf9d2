// Proves that a lot that hadn't sold by the valuation date, whether withdrawn, unsold or sold
// later, affects the range only by carrying a chain of references between two sales. NOTES.md
// says why it may do that.
part of appraisal

pub spec fn sales(records: [Lot], as_of: Date?) -> [Lot] {
  records.filter(lot => lot.is_sold_by(as_of))
}

// Two files with the same sales, and the same chains between those, have the same range and median,
// whatever other lots they hold.
pub proof fn only_sales_and_their_chains_matter(
  a: [Lot],
  b: [Lot],
  footing: Footing,
  excluded: Exclusions,
) {
  require have_distinct_ids(a),
    have_distinct_ids(b),
    sales(a, footing.as_of()) == sales(b, footing.as_of())
  require have_same_chains(a, b, footing.as_of(), :one_way),
    have_same_chains(a, b, footing.as_of(), :both_ways)

  claim if appraise(a, footing, excluded) returns x and appraise(b, footing, excluded) returns y {
    x.range == y.range
  }

  same_latest_sales(a, b, footing.as_of())
  if appraise(a, footing, excluded) returns x and appraise(b, footing, excluded) returns y {
    same_prices(a, x.treatments, b, y.treatments, footing.as_of())
  }
}

pub spec fn have_same_chains(a: [Lot], b: [Lot], as_of: Date?, way: Way) -> Bool {
  every from in sales(a, as_of) {
    every to in sales(a, as_of) {
      has_chain(a, way, from.id.key, to.id.key) == has_chain(b, way, from.id.key, to.id.key)
    }
  }
}

// Nothing about such a lot matters but its id and its references.
pub proof fn what_it_lists_is_ignored(a: [Lot], b: [Lot], footing: Footing, excluded: Exclusions) {
  require have_distinct_ids(a), a.size == b.size
  require every i, lot in a {
    b[i] == lot
      or (not lot.is_sold_by(footing.as_of())
        and not b[i].is_sold_by(footing.as_of())
        and b[i].id == lot.id
        and b[i].earlier == lot.earlier)
  }

  claim if appraise(a, footing, excluded) returns x and appraise(b, footing, excluded) returns y {
    x.range == y.range
  }

  same_sales(a, b, footing.as_of())
  same_references(a, b, footing.as_of())
  only_sales_and_their_chains_matter(a, b, footing, excluded)
}

// Such a lot can be added or removed, on any row, if it's at the end of a chain or on none: it
// refers to nothing, or else it refers to one id and nothing refers to it.
pub proof fn a_loose_end_is_ignored(
  all: [Lot],
  at: Size,
  rest: [Lot],
  footing: Footing,
  excluded: Exclusions,
) {
  require have_distinct_ids(all), at < all.size, rest == all.without(at)
  require not all[at].is_sold_by(footing.as_of())
  require all[at].earlier.is_empty()
    or (all[at].earlier.size == 1 and is_never_named(all, all[at].id.key))

  claim if appraise(all, footing, excluded) returns x
      and appraise(rest, footing, excluded) returns y {
    x.range == y.range
  }

  if all[at].earlier.is_empty() {
    same_references(all, rest, footing.as_of())
  } else {
    same_chains_without(
      all,
      rest,
      footing.as_of(),
      all[at].id.key,
      all[at].earlier[0].key,
      :one_way,
    )
    same_chains_without(
      all,
      rest,
      footing.as_of(),
      all[at].id.key,
      all[at].earlier[0].key,
      :both_ways,
    )
  }

  only_sales_and_their_chains_matter(all, rest, footing, excluded)
}

pub spec fn is_never_named(records: [Lot], key: Str) -> Bool {
  every lot in records {
    every id in lot.earlier { id.key != key }
  }
}
