import time { Date }
import ./lots { Sale }

fn withdrawn(id: Str, earlier: Str = "") -> Lot {
  references = earlier.words().map(name => Id(name))
  Lot { id: Id(id), earlier: references, description: "", outcome: :withdrawn("") }
}

fn sold(id: Str, day: u8, earlier: Str = "") -> Lot {
  sale = Sale { date: Date.from_day_number(Int(day)), house: "A", price: none }
  Lot { ..withdrawn(id, earlier), outcome: :sold(sale) }
}

// Returns the ids of the latest sales, having checked that the order of the records doesn't matter.
fn latest(records: [Lot]) -> Text {
  ids = latest_ids(records)
  expect latest_ids(records.reversed()) == ids
  ids.join(" ")
}

fn latest_ids(records: [Lot]) -> List<Text> {
  ids = standings(records, none)
    .filter_map(standing => standing.latest.map(k => records[k].id.text))
  Set.of(ids).keys().sorted()
}

test "a chain of references makes one piece" {
  expect latest([sold("a", 1), sold("c", 3, "B"), sold("x", 2), sold("b", 2, "a")]) == "c x"
}

test "chains may branch and meet" {
  expect latest([sold("a", 1), sold("b", 3, "a"), sold("c", 2, "a")]) == "b"
  expect latest([sold("a", 1), sold("b", 2), sold("c", 3, "a b")]) == "c"
}

test "two sales that refer to the same missing record are one piece" {
  expect latest([sold("a", 1, "gone"), sold("b", 2, "gone"), sold("c", 3, "other")]) == "b c"
}

test "a withdrawn lot carries a chain, but is never the latest sale" {
  expect latest([sold("a", 1), withdrawn("w", "a"), sold("c", 3, "w")]) == "c"
  expect latest([sold("a", 1), withdrawn("w", "a")]) == "a"
  expect standings([withdrawn("w")], none) == [Standing { latest: none, is_contender: false }]
}

test "dates decide when references run backward or in a circle" {
  expect latest([sold("a", 1, "b"), sold("b", 2)]) == "b"
  expect latest([sold("a", 3, "b"), sold("b", 2, "a"), sold("c", 1, "c")]) == "a c"
}

test "within one day the references decide, and then the ids" {
  expect latest([sold("a", 1, "b"), sold("b", 1)]) == "a"
  expect latest([sold("a", 1, "w"), withdrawn("w", "b"), sold("b", 1)]) == "a"
  expect latest([sold("a", 1, "b"), sold("b", 1), withdrawn("w", "a")]) == "a"
  expect latest([sold("a", 1, "gone"), sold("b", 1, "gone")]) == "b"
}

test "a sale's own references don't make it earlier, even by way of a withdrawn lot" {
  expect latest([sold("a", 1, "a b"), sold("b", 1)]) == "a"
  expect latest([sold("a", 1, "b w"), sold("b", 1), withdrawn("w", "a")]) == "a"
  expect latest([sold("a", 1, "gone"), sold("b", 1, "gone w"), withdrawn("w", "b")]) == "b"
}

test "within one day, the ids decide between sales that lead to each other" {
  expect latest([sold("a", 1, "w"), sold("b", 1, "w"), withdrawn("w", "a b")]) == "b"
}

test "a reference that the dates overrule doesn't settle a tie" {
  expect latest([sold("a", 5, "b"), sold("b", 5), sold("c", 1, "a")]) == "a"
}
