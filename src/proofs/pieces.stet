// The invariants and lemmas that the claims in pieces.stet are proved by.
part of pieces

// The record at `at` is in one set with the first record to name this key.
spec fn is_joined(pieces: UnionFind, first_to_name: Map<Text, Size>, at: Int, key: Str) -> Bool {
  first_to_name.get(key) is some(first)
    and pieces.smallest_in_set(first) == pieces.smallest_in_set(at)
}

spec fn is_all_joined(
  pieces: UnionFind,
  first_to_name: Map<Text, Size>,
  at: Int,
  lot: Lot,
) -> Bool {
  is_joined(pieces, first_to_name, at, lot.id.key)
    and every id in lot.earlier { is_joined(pieces, first_to_name, at, id.key) }
}

// Records are only in one set if a chain of references connects them.
spec fn has_only_chains(records: [Lot], pieces: UnionFind) -> Bool {
  opaque
  every i, a in records {
    every j, b in records {
      if pieces.smallest_in_set(i) == pieces.smallest_in_set(j) { are_one_piece(records, a, b) }
    }
  }
}

spec fn has_only_names(records: [Lot], first_to_name: Map<Text, Size>) -> Bool {
  every key, first in first_to_name {
    first < records.size and has_chain(records, :both_ways, records[first].id.key, key)
  }
}

proof fn name_has_chain(records: [Lot], i: Size, key: Str) {
  require i < records.size
  require key == records[i].id.key or any id in records[i].earlier { id.key == key }
  claim has_chain(records, :both_ways, records[i].id.key, key)

  chains.begin(records, :both_ways, records[i].id.key)
  chains.extend(records, :both_ways, records[i].id.key, records[i].id.key, key)
}

proof fn union_has_only_chains(
  records: [Lot],
  before: UnionFind,
  after: UnionFind,
  i: Size,
  j: Size,
  key: Str,
) {
  require i < records.size, j < records.size, has_only_chains(records, before)
  require has_chain(records, :both_ways, records[i].id.key, key)
  require has_chain(records, :both_ways, records[j].id.key, key)
  require every k in 0..records.size {
    root = before.smallest_in_set(k)
    if root == before.smallest_in_set(i) or root == before.smallest_in_set(j) {
      after.smallest_in_set(k) == min(before.smallest_in_set(i), before.smallest_in_set(j))
    } else {
      after.smallest_in_set(k) == root
    }
  }

  claim has_only_chains(records, after)

  chains.pieces_are_classes(records)
}

proof fn chain_is_joined(
  records: [Lot],
  pieces: UnionFind,
  first_to_name: Map<Text, Size>,
  i: Size,
  j: Size,
) {
  require i < records.size, j < records.size
  require every k, lot in records { is_all_joined(pieces, first_to_name, k, lot) }
  claim if are_one_piece(records, records[i], records[j]) {
    pieces.smallest_in_set(i) == pieces.smallest_in_set(j)
  }

  chains.follow(
    records,
    :both_ways,
    records[i].id.key,
    records[j].id.key,
    key => is_joined(pieces, first_to_name, i, key),
  )
}

spec fn Sources.includes(self, sale: Int) -> Bool {
  self is :several_sales or (self is :one_sale(only) and only == sale)
}

spec fn sale_leads_to(records: [Lot], as_of: Date?, sale: Int, key: Str) -> Bool {
  0 <= sale < records.size
    and is_on_last_day(records, as_of, records[sale])
    and has_chain(records, :one_way, records[sale].id.key, key)
}

spec fn Sources.lead_to(self, records: [Lot], as_of: Date?, key: Str) -> Bool {
  match self {
    :no_sale => true
    :one_sale(sale) => sale_leads_to(records, as_of, sale, key)
    :several_sales => any a in 0..records.size {
      any b in 0..records.size {
        a != b and sale_leads_to(records, as_of, a, key) and sale_leads_to(records, as_of, b, key)
      }
    }
  }
}

// Each record's sources really lead to it, and a sale is among its own.
spec fn are_sound(records: [Lot], as_of: Date?, sources: [Sources]) -> Bool {
  sources.size == records.size and every i, lot in records {
    sources[i].lead_to(records, as_of, lot.id.key)
      and if is_on_last_day(records, as_of, lot) { sources[i].includes(i) }
  }
}

// The records with these ids have all the sources that the one at `at` has.
spec fn is_passed_on(sources: [Sources], by_key: Map<Text, Size>, at: Int, ids: [Id]) -> Bool {
  0 <= at < sources.size and every id in ids {
    if by_key.get(id.key) is some(next) {
      next < sources.size
        and (sources[at] is :no_sale
          or sources[next] is :several_sales
          or sources[next] == sources[at])
    }
  }
}

proof fn starts_sound(records: [Lot], as_of: Date?, sources: [Sources]) {
  require sources.size == records.size
  require every i, lot in records {
    sources[i] == own_source(is_on_last_day(records, as_of, lot), i)
  }

  claim are_sound(records, as_of, sources)

  prove every lot in records { has_chain(records, :one_way, lot.id.key, lot.id.key) } by {
    chains.begin(records, :one_way, lot.id.key)
  }
}

proof fn merge_is_sound(records: [Lot], as_of: Date?, sources: [Sources], at: Size, next: Size) {
  require are_sound(records, as_of, sources), at < records.size, next < records.size
  require any id in records[at].earlier { id.key == records[next].id.key }

  claim are_sound(records, as_of, sources.with_item_at(next, sources[next].merged(sources[at])))

  spec from = records[at].id.key
  spec to = records[next].id.key
  prove every sale in 0..records.size {
    if sale_leads_to(records, as_of, sale, from) { sale_leads_to(records, as_of, sale, to) }
  } by {
    chains.extend(records, :one_way, records[sale].id.key, from, to)
  }
}

proof fn sources_are_exact(
  records: [Lot],
  as_of: Date?,
  sources: [Sources],
  by_key: Map<Text, Size>,
) {
  require have_distinct_ids(records), are_sound(records, as_of, sources)
  require every i, lot in records { by_key.get(lot.id.key) == i }
  require every i, lot in records { is_passed_on(sources, by_key, i, lot.earlier) }

  claim every i, lot in records {
    if is_on_last_day(records, as_of, lot) {
      (sources[i] is :several_sales) == is_led_to(records, as_of, lot)
    }
  }

  prove every sale in 0..records.size {
    every i, lot in records {
      if sale_leads_to(records, as_of, sale, lot.id.key) { sources[i].includes(sale) }
    }
  } by {
    chains.follow(
      records,
      :one_way,
      records[sale].id.key,
      lot.id.key,
      key => if by_key.get(key) is some(at) { at < sources.size and sources[at].includes(sale) },
    )
  }
}
