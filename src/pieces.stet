// Works out which records are of the same piece, and which of them is its latest sale. A sale
// after the valuation date, `as_of`, is treated here as a lot that didn't sell.
part proofs/pieces

import graph { UnionFind }
import time { Date }
import ./chains { are_one_piece, has_chain }
import ./lots { Id, Lot, have_distinct_ids }

// The keys of every id by which a record knows its piece.
fn names(lot: Lot) -> List<Text> {
  claim result.has(lot.id.key) and every id in lot.earlier { result.has(id.key) }
  claim every key in result {
    key == lot.id.key or any id in lot.earlier { id.key == key }
  }

  var keys = lot.earlier.map(id => id.key)
  keys.push(lot.id.key)
  keys
}

// Returns a number for each record, which it shares with the other records of its piece, and with
// no others.
pub fn identify(records: [Lot]) -> List<Size> {
  claim result.size == records.size
  claim every i, a in records {
    every j, b in records { (result[i] == result[j]) == are_one_piece(records, a, b) }
  }

  var pieces = UnionFind.new(), first_to_name = Map<Text, Size>()
  for i, lot in records {
    invariant every j in 0..i { is_all_joined(pieces, first_to_name, j, records[j]) }

    // This keeps unconnected records apart, as the one above keeps connected ones together.
    invariant has_only_chains(records, pieces)
    invariant has_only_names(records, first_to_name)

    keys = names(lot)
    for at, key in keys {
      invariant every j in 0..i { is_all_joined(pieces, first_to_name, j, records[j]) }
      invariant every done in keys[..at] { is_joined(pieces, first_to_name, i, done) }
      invariant has_only_chains(records, pieces)
      invariant has_only_names(records, first_to_name)

      spec before = pieces
      proof name_has_chain(records, i, key)
      first = first_to_name.get_or_insert(key, i)
      _ = pieces.union(i, first)
      proof union_has_only_chains(records, before, pieces, i, first, key)
    }
  }

  prove every i, a in records {
    every j, b in records {
      if are_one_piece(records, a, b) { pieces.smallest_in_set(i) == pieces.smallest_in_set(j) }
    }
  } by {
    chain_is_joined(records, pieces, first_to_name, i, j)
  }

  pieces.labels(records.size)
}

// True if this is a sale, and its piece has none with a later date.
pub spec fn is_on_last_day(records: [Lot], as_of: Date?, lot: Lot) -> Bool {
  lot.sale_by(as_of) is some(sale) and every other in records {
    if other.sale_by(as_of) is some(rival) and are_one_piece(records, lot, other) {
      rival.date <= sale.date
    }
  }
}

// True if this sale is on its piece's last day, and the references of another on it lead here.
pub spec fn is_led_to(records: [Lot], as_of: Date?, lot: Lot) -> Bool {
  is_on_last_day(records, as_of, lot) and any other in records {
    is_on_last_day(records, as_of, other)
      and other.id.key != lot.id.key
      and has_chain(records, :one_way, other.id.key, lot.id.key)
  }
}

// Dates decide. Among the sales on a piece's last day, one that no other's references lead to comes
// later, and after that the id that sorts last.
pub spec fn comes_later(records: [Lot], as_of: Date?, a: Lot, b: Lot) -> Bool {
  sale = a.sale_by(as_of) else return false
  other = b.sale_by(as_of) else return true
  if sale.date != other.date { return sale.date > other.date }
  if is_led_to(records, as_of, a) != is_led_to(records, as_of, b) {
    return is_led_to(records, as_of, b)
  }

  a.id.key > b.id.key
}

pub spec fn is_latest_sale(records: [Lot], as_of: Date?, lot: Lot) -> Bool {
  lot.is_sold_by(as_of) and every other in records {
    if other.id.key != lot.id.key and are_one_piece(records, lot, other) {
      comes_later(records, as_of, lot, other)
    }
  }
}

// True of the sales on a piece's last day that no other on that day leads to, or of them all, if a
// circle leaves none. A lone contender is the latest sale, and two or more are a tie.
pub spec fn is_contender(records: [Lot], as_of: Date?, lot: Lot) -> Bool {
  is_on_last_day(records, as_of, lot)
    and (not is_led_to(records, as_of, lot) or every other in records {
      if is_on_last_day(records, as_of, other) and are_one_piece(records, lot, other) {
        is_led_to(records, as_of, other)
      }
    })
}

pub data Standing {
  latest: Size?,       // the position of its piece's latest sale, or none if the piece hadn't sold
  is_contender: Bool,  // whether it's that sale, or lost to it only by its id
}

// Returns where each record stands among those of its piece.
pub fn standings(records: [Lot], as_of: Date?) -> List<Standing> {
  claim result.size == records.size
  claim every i, a in records {
    every j, b in records {
      if are_one_piece(records, a, b) { result[i].latest == result[j].latest }
    }
  }

  claim every i, lot in records {
    if result[i].latest is some(k) {
      k < records.size and records[k].is_sold_by(as_of) and are_one_piece(records, lot, records[k])
    }
  }

  claim every i, lot in records {
    if lot.sale_by(as_of) is some(sale) {
      result[i].latest is some(k)
        and k < records.size
        and result[k].latest == k
        and records[k].sale_by(as_of) is some(latest)
        and sale.date <= latest.date
    }
  }

  claim if have_distinct_ids(records) {
    every i, lot in records {
      (result[i].latest == i) == is_latest_sale(records, as_of, lot)
    }
  }

  // The latest sale is one of the contenders, so the ids decide only if there's another.
  claim if have_distinct_ids(records) {
    every i, lot in records { result[i].is_contender == is_contender(records, as_of, lot) }
  }

  claim every i in 0..records.size {
    if result[i].latest == i { result[i].is_contender }
  }

  pieces = identify(records)
  on_last_day = flag_on_last_day(records, as_of, pieces)
  led_to = flag_led_to(records, as_of, on_last_day)
  var latest = Map<Size, Size>()
  for i, lot in records {
    invariant every piece, k in latest {
      k < i and pieces[k] == piece and records[k].is_sold_by(as_of)
    }

    invariant every j in 0..i {
      if records[j].sale_by(as_of) is some(seen) {
        latest.get(pieces[j]) is some(k)
          and records[k].sale_by(as_of) is some(best)
          and seen.date <= best.date
      }
    }

    invariant if have_distinct_ids(records) {
      every j in 0..i {
        if latest.get(pieces[j]) is some(k) and k != j {
          comes_later(records, as_of, records[k], records[j])
        }
      }
    }

    sale = lot.sale_by(as_of) else continue
    if latest.get(pieces[i]) is some(k) {
      best = records[k].sale() else panic("only sales are kept")

      // Within one day the references decide, and then the ids, so the order of rows never does.
      rank = (sale.date, not led_to[i], lot.id.key[..])
      if rank < (best.date, not led_to[k], records[k].id.key[..]) { continue }
    }

    latest[pieces[i]] = i
  }

  List.filled_by(records.size, i => {
    k = latest.get(pieces[i]) else return Standing { latest: none, is_contender: false }
    Standing { latest: k, is_contender: on_last_day[i] and led_to[i] == led_to[k] }
  })
}

// Returns a flag for each record, which is set for the sales that dates alone can't rule out.
fn flag_on_last_day(records: [Lot], as_of: Date?, pieces: [Size]) -> List<Bool> {
  proved require pieces.size == records.size and every i, a in records {
    every j, b in records { (pieces[i] == pieces[j]) == are_one_piece(records, a, b) }
  }

  claim result.size == records.size
  claim every i, lot in records { result[i] == is_on_last_day(records, as_of, lot) }

  var last_days = Map<Size, Date>()
  for i, lot in records {
    invariant every j in 0..i {
      if records[j].sale_by(as_of) is some(seen) {
        last_days.get(pieces[j]) is some(day) and seen.date <= day
      }
    }

    invariant every piece, day in last_days {
      any j in 0..i {
        pieces[j] == piece and records[j].sale_by(as_of) is some(seen) and seen.date == day
      }
    }

    sale = lot.sale_by(as_of) else continue
    if last_days.get(pieces[i]) is some(day) and sale.date <= day { continue }
    last_days[pieces[i]] = sale.date
  }

  List.filled_by(records.size, i => {
    records[i].sale_by(as_of) is some(sale) and last_days.get(pieces[i]) == sale.date
  })
}

// Returns the position of each record, by the key of its id.
pub fn positions(records: [Lot]) -> Map<Text, Size> {
  claim every key, at in result { at < records.size and records[at].id.key == key }
  claim every lot in records { result.has(lot.id.key) }

  var found = Map<Text, Size>()
  for i, lot in records { found[lot.id.key] = i }
  found
}

// The sales on a last day whose references lead to a record. Each counts as leading to itself.
type Sources = no_sale | one_sale(Size) | several_sales

fn Sources.merged(self, other: Sources) -> Sources {
  if self is :no_sale { return other }
  if other is :no_sale or other == self { self } else { :several_sales }
}

// Returns a flag for each record. That of a sale on its piece's last day is set if another such
// sale's references lead to it. Its own don't count, though they may come back to it.
fn flag_led_to(records: [Lot], as_of: Date?, on_last_day: [Bool]) -> List<Bool> {
  proved require on_last_day.size == records.size
    and every i, lot in records { on_last_day[i] == is_on_last_day(records, as_of, lot) }

  claim result.size == records.size
  claim if have_distinct_ids(records) {
    every i, lot in records { result[i] == is_led_to(records, as_of, lot) }
  }

  by_key = positions(records)
  var sources = List.filled_by(records.size, i => own_source(on_last_day[i], i))
  var pending = List.filled_by(records.size, i => Size(i))
  proof starts_sound(records, as_of, sources)

  // A record's sources change at most twice, so this takes linear time.
  while pending.pop() is some(at) {
    invariant are_sound(records, as_of, sources) and every i in pending { i < records.size }
    invariant every i, lot in records {
      pending.has(i) or is_passed_on(sources, by_key, i, lot.earlier)
    }

    for n, id in records[at].earlier {
      invariant are_sound(records, as_of, sources) and every i in pending { i < records.size }
      invariant every i, lot in records {
        i == at or pending.has(i) or is_passed_on(sources, by_key, i, lot.earlier)
      }

      invariant pending.has(at) or is_passed_on(sources, by_key, at, records[at].earlier[..n])

      next = by_key.get(id.key) else continue
      merged = sources[next].merged(sources[at])
      if merged != sources[next] {
        proof merge_is_sound(records, as_of, sources, at, next)
        sources[next] = merged
        pending.push(next)
      }
    }
  }

  prove if have_distinct_ids(records) {
    every i, lot in records {
      if is_on_last_day(records, as_of, lot) {
        (sources[i] is :several_sales) == is_led_to(records, as_of, lot)
      }
    }
  } by {
    sources_are_exact(records, as_of, sources, by_key)
  }

  List.filled_by(records.size, i => on_last_day[i] and sources[i] is :several_sales)
}

fn own_source(on_last_day: Bool, at: Size) -> Sources {
  if on_last_day { :one_sale(at) } else { :no_sale }
}
