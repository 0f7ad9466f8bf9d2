// The invariants and lemmas that the claims in pieces.stet are proved by.
part of pieces

// The record at `at` is in one set with the first record to name this key.
spec fn is_joined(pieces: UnionFind, first_to_name: Map<Text, Size>, at: Int, key: Str) -> Bool {
  first_to_name.get(key) is some(first)
    and pieces.smallest_in_set(first) == pieces.smallest_in_set(at)
}

spec fn is_all_joined(
  pieces: UnionFind,
  first_to_name: Map<Text, Size>,
  at: Int,
  lot: Lot,
) -> Bool {
  is_joined(pieces, first_to_name, at, lot.id.key)
    and every id in lot.earlier { is_joined(pieces, first_to_name, at, id.key) }
}

// Records are only in one set if a chain of references connects them.
spec fn has_only_chains(records: [Lot], pieces: UnionFind) -> Bool {
  opaque
  every i, a in records {
    every j, b in records {
      if pieces.smallest_in_set(i) == pieces.smallest_in_set(j) { are_one_piece(records, a, b) }
    }
  }
}

spec fn has_only_names(records: [Lot], first_to_name: Map<Text, Size>) -> Bool {
  every key, first in first_to_name {
    first < records.size and has_chain(records, :both_ways, records[first].id.key, key)
  }
}

proof fn starts_apart(records: [Lot], pieces: UnionFind) {
  require every k: Int { pieces.smallest_in_set(k) == k }
  claim has_only_chains(records, pieces)

  chains.pieces_are_classes(records)
}

proof fn name_has_chain(records: [Lot], i: Size, key: Str) {
  require i < records.size
  require key == records[i].id.key or any id in records[i].earlier { id.key == key }
  claim has_chain(records, :both_ways, records[i].id.key, key)

  chains.begin(records, :both_ways, records[i].id.key)
  chains.extend(records, :both_ways, records[i].id.key, records[i].id.key, key)
}

proof fn union_has_only_chains(
  records: [Lot],
  before: UnionFind,
  after: UnionFind,
  i: Size,
  j: Size,
  key: Str,
) {
  require i < records.size, j < records.size, has_only_chains(records, before)
  require has_chain(records, :both_ways, records[i].id.key, key)
  require has_chain(records, :both_ways, records[j].id.key, key)
  require every k in 0..records.size {
    root = before.smallest_in_set(k)
    if root == before.smallest_in_set(i) or root == before.smallest_in_set(j) {
      after.smallest_in_set(k) == min(before.smallest_in_set(i), before.smallest_in_set(j))
    } else {
      after.smallest_in_set(k) == root
    }
  }

  claim has_only_chains(records, after)

  chains.pieces_are_classes(records)
}

proof fn chain_is_joined(
  records: [Lot],
  pieces: UnionFind,
  first_to_name: Map<Text, Size>,
  i: Size,
  j: Size,
) {
  require i < records.size, j < records.size
  require every k, lot in records { is_all_joined(pieces, first_to_name, k, lot) }
  claim if are_one_piece(records, records[i], records[j]) {
    pieces.smallest_in_set(i) == pieces.smallest_in_set(j)
  }

  chains.follow(
    records,
    :both_ways,
    records[i].id.key,
    records[j].id.key,
    key => is_joined(pieces, first_to_name, i, key),
  )
}
