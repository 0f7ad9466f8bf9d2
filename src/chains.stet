// What a chain of references is, for claims to use. A chain runs from id to id, by their keys, so
// it may pass through a lot that didn't sell, or an id that has no record.
import ./lots { Lot }

// True if a record with the first id lists the second as earlier.
pub spec fn refers(records: [Lot], from: Str, to: Str) -> Bool {
  any lot in records {
    lot.id.key == from and any id in lot.earlier { id.key == to }
  }
}

// Whether references are only followed from a record to what it names, or also the other way.
pub type Way = one_way | both_ways

pub spec fn is_step(records: [Lot], way: Way, from: Str, to: Str) -> Bool {
  refers(records, from, to) or (way is :both_ways and refers(records, to, from))
}

spec data Chain { keys: List<Text> }

spec fn Chain.runs(self, records: [Lot], way: Way, from: Str, to: Str) -> Bool {
  @keys.size > 0
    and @keys[0] == from
    and @keys[@keys.size - 1] == to
    and every n in 1..@keys.size { is_step(records, way, @keys[n - 1], @keys[n]) }
}

pub spec fn has_chain(records: [Lot], way: Way, from: Str, to: Str) -> Bool {
  opaque
  any chain: Chain { chain.runs(records, way, from, to) }
}

pub spec fn are_one_piece(records: [Lot], a: Lot, b: Lot) -> Bool {
  has_chain(records, :both_ways, a.id.key, b.id.key)
}

pub proof fn begin(records: [Lot], way: Way, key: Str) {
  claim has_chain(records, way, key, key)

  prove Chain { keys: [key] }.runs(records, way, key, key)
}

pub proof fn extend(records: [Lot], way: Way, from: Str, middle: Str, to: Str) {
  claim if has_chain(records, way, from, middle) and is_step(records, way, middle, to) {
    has_chain(records, way, from, to)
  }

  prove every chain: Chain {
    if chain.runs(records, way, from, middle) and is_step(records, way, middle, to) {
      has_chain(records, way, from, to)
    }
  } by {
    prove Chain { keys: chain.keys + [to] }.runs(records, way, from, to)
  }
}

pub proof fn extend_all(records: [Lot], way: Way, from: Str) {
  claim every a: Text {
    every b: Text {
      if has_chain(records, way, from, a) and is_step(records, way, a, b) {
        has_chain(records, way, from, b)
      }
    }
  } by {
    extend(records, way, from, a, b)
  }
}

// What's true at the start of a chain, and stays true at each step, is true at its end.
pub proof fn follow(records: [Lot], way: Way, from: Str, to: Str, holds: fn(Str) -> Bool) {
  require holds(from)
  require every a: Text {
    every b: Text {
      if holds(a) and is_step(records, way, a, b) { holds(b) }
    }
  }

  claim if has_chain(records, way, from, to) { holds(to) }

  prove every chain: Chain {
    if chain.runs(records, way, from, to) { holds(to) }
  } by {
    follow_to(chain.keys, chain.keys.size - 1, holds)
  }
}

proof fn follow_to(keys: [Text], n: Int, holds: fn(Str) -> Bool) {
  require 0 <= n < keys.size, holds(keys[0])
  require every at in 1..keys.size {
    if holds(keys[at - 1]) { holds(keys[at]) }
  }

  claim holds(keys[n])

  if n > 0 { follow_to(keys, n - 1, holds) }
}

pub proof fn join(records: [Lot], way: Way, from: Str, middle: Str, to: Str) {
  require has_chain(records, way, from, middle), has_chain(records, way, middle, to)

  claim has_chain(records, way, from, to)

  extend_all(records, way, from)
  follow(records, way, middle, to, key => has_chain(records, way, from, key))
}

pub proof fn turn_around(records: [Lot], from: Str, to: Str) {
  require has_chain(records, :both_ways, from, to)

  claim has_chain(records, :both_ways, to, from)

  begin(records, :both_ways, from)
  prove every a: Text {
    every b: Text {
      if has_chain(records, :both_ways, a, from) and is_step(records, :both_ways, a, b) {
        has_chain(records, :both_ways, b, from)
      }
    }
  } by {
    extend(records, :both_ways, b, b, a)
    join(records, :both_ways, b, a, from)
  }

  follow(records, :both_ways, from, to, key => has_chain(records, :both_ways, key, from))
}

// Being of one piece is an equivalence, which holds across every reference.
pub proof fn pieces_are_classes(records: [Lot]) {
  claim every a: Text { has_chain(records, :both_ways, a, a) } by { begin(records, :both_ways, a) }
  claim every a: Text {
    every b: Text {
      if refers(records, a, b) { has_chain(records, :both_ways, a, b) }
    }
  } by {
    extend(records, :both_ways, a, a, b)
  }

  claim every a: Text {
    every b: Text {
      if has_chain(records, :both_ways, a, b) { has_chain(records, :both_ways, b, a) }
    }
  } by {
    turn_around(records, a, b)
  }

  claim every a: Text {
    every b: Text {
      every c: Text {
        if has_chain(records, :both_ways, a, b) and has_chain(records, :both_ways, b, c) {
          has_chain(records, :both_ways, a, c)
        }
      }
    }
  } by {
    join(records, :both_ways, a, b, c)
  }
}

// More references never break a chain.
pub proof fn carry_over(fewer: [Lot], more: [Lot], way: Way) {
  require every a: Text {
    every b: Text {
      if refers(fewer, a, b) { refers(more, a, b) }
    }
  }

  claim every from: Text {
    every to: Text {
      if has_chain(fewer, way, from, to) { has_chain(more, way, from, to) }
    }
  } by {
    begin(more, way, from)
    follow(fewer, way, from, to, key => has_chain(more, way, from, key))
  }
}
