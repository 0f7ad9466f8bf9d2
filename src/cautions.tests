import ./exclusions { Exclusions }
import ./samples

fn cautions_for(lines: [Str], footing: Footing, requests: [Text] = []) -> List<Text> {
  records = samples.records(lines)
  list(records, appraisal.appraise(records, footing, exclusions.read(requests, records)), footing)
}

// Five sales that give no cause for caution, and then these lines.
fn after_five_sales(lines: Str) -> List<Text> {
  all_lines: [Str] = [
    "a,2026-01-01,A,sold,100,USD,total,,Sèvres vase",
    "b,2026-01-01,A,sold,100,USD,total,,Meissen vase",
    "c,2026-01-01,A,sold,100,USD,total,,",
    "d,2026-01-01,A,sold,100,USD,total,,",
    "e,2026-01-01,A,sold,100,USD,total,,",
    lines,
  ]
  cautions_for(all_lines, samples.footing())
}

expect after_five_sales("") == []

test "few and scattered prices are pointed out" {
  lines: [Str] = ["a,2026-01-01,A,sold,100,USD,total,,", "b,2026-01-01,A,sold,201,USD,total,,"]
  [few, scattered] =
    cautions_for(lines, samples.footing()) else panic("there should be two cautions")
  expect few.starts_with("Fewer than five") and scattered.starts_with("The prices are scattered")
}

test "sales that couldn't be priced are named" {
  expect after_five_sales("x,2026-01-01,A,sold,1,EUR,total,,\ny,2026-01-01,A,sold,,,,,")
    == ["Left out for want of a price, premium or rate: x, y."]
}

test "a matching description is suspected only between unlinked pieces that sold" {
  suspected = after_five_sales("x,2026-02-01,A,sold,100,USD,total,,Vase (SEVRES)")
  expect suspected.size == 1 and suspected[0].starts_with("Possible resale: a, x are")
  expect after_five_sales("x,2026-02-01,A,sold,100,USD,total,a,Sèvres vase") == []
  expect after_five_sales("x,,,withdrawn,,,,,Sèvres vase") == []
}

test "a reference that looks like a slip is pointed out" {
  expect after_five_sales("x,2026-02-01,A,sold,100,USD,total,aa,")
    == ["x refers to aa, which isn't in the file. Check its spelling."]
  expect after_five_sales("x,2026-02-01,A,sold,100,USD,total,see a,")
    == ["x refers to see a, which isn't in the file. Check its spelling."]
  expect after_five_sales("x,2026-02-01,A,sold,100,USD,total,X,") == ["x refers to itself."]
  expect after_five_sales("x,2025-02-01,A,sold,100,USD,total,a,")
    == ["x calls a earlier, but it's dated later. The dates decide."]
}

test "a replaced sale isn't named for lacking a rate" {
  expect after_five_sales("x,2025-01-01,A,sold,1,EUR,total,,\ny,2026-01-01,A,sold,100,USD,total,x,")
    == []
}

// What a record may have in `earlier`, and which missing id that is. The record a is in the file.
table Reference    | typed: Str  | missing: Int? {
  minus_one        | "-1"        | 1
  pasted_minus_one | "–1"        | 1
  ashby            | "Ashby 12"  | 2
  lower_ashby      | "ashby 12"  | 2
  varenne          | "Varenne 7" | 3
  present          | "A"         | none
}

test "every missing id that joins records is pointed out" (drawn: List<(Bool, List<Reference>)>) {
  rows = drawn.first_items(5).map(((_, references)) => copy references.first_items(3))
  lines = List.filled_by(rows.size, at => {
    status = if drawn[at].0 { "sold" } else { "withdrawn" }
    earlier = rows[at].map(reference => reference.typed).join(";")
    "x{9 - at},2026-02-0{at + 1},A,{status},100,USD,total,{earlier},"
  })

  var expected = List<Text>(), seen = Set<Int>()
  for reference in rows.flat_map(row => row) {
    missing = reference.missing else continue
    if not seen.add(missing) { continue }
    var ids = List<Text>()
    for at, row in rows {
      if row.any(other => other.missing == missing) { ids.push("x{9 - at}") }
    }

    if ids.size < 2 { continue }
    expected.push(
      "{ids.join(", ")} are treated as one piece, since each refers to {reference.typed}, "
        + "which isn't in the file."
    )
  }

  // They follow the cautions about spelling, which are all still there.
  found = after_five_sales(lines.join("\n"))
  slips = rows.sum(row => row.count(reference => reference.missing is not none))
  expect found.size == slips + expected.size and found[slips..] == expected
  expect found[..slips].all(caution => caution.ends_with("Check its spelling."))
}

// A record on one of two days. It names others by their positions, and the last two are missing.
data Offer { is_sold: Bool, is_priced: Bool, is_on_second_day: Bool, earlier: List<Position> }
type Position = Int where 0 <= it <= 7

const offer_ids: List<Text> = ["9", "10", "b2", "C1", "A3", "11", "m1", "m2"]

fn Offer.date(self) -> Str {
  if @is_on_second_day { "2026-01-02" } else { "2026-01-01" }
}

fn offer_lines(offers: [Offer], ids: [Text]) -> Text {
  lines = List.filled_by(offers.size, at => {
    offer = offers[at]
    status = if offer.is_sold { "sold" } else { "withdrawn" }
    price = if offer.is_priced { "100" } else { "" }
    earlier = offer.earlier.first_items(2).map(k => ids[k]).join(";")
    "{ids[at]},{offer.date()},A,{status},{price},USD,total,{earlier},"
  })

  lines.join("\n")
}

fn latest_sale_of(lines: Str, at: Size) -> Size? {
  records = samples.records([lines])
  match appraisal.appraise(records, samples.footing(), Exclusions {}).treatments[at] {
    :counted(_) | :unpriced(_) => at
    :resold(latest, _) => latest
    :excluded(_, _) => panic("none was named")
    :sold_later | :withdrawn(_) | :unsold(_) => none
  }
}

// This doesn't restate the rule for ties. It finds the sales that another id would make the latest.
fn expect_ties_are_told(offers: [Offer]) {
  lines = offer_lines(offers, offer_ids)
  var rivals_by_latest = Map<Size, List<Text>>()
  for at in 0..offers.size {
    latest = latest_sale_of(lines, at) else continue
    var ids = copy offer_ids
    ids[at] = "z9"
    if latest_sale_of(offer_lines(offers, ids), at) == at {
      rivals_by_latest.get_or_insert(latest, []).push(offer_ids[at])
    }
  }

  rivals_by_latest.retain((_, rivals) => rivals.size > 1)
  expected = rivals_by_latest.map((latest, rivals) => {
    "Same day: {rivals.join(", ")} are sales of one piece on {offers[latest].date()}, and the "
      + "references don't say which was later. "
      + "{offer_ids[latest]} is taken as the latest, by its id."
  })

  found = cautions_for([lines], samples.footing())
  expect found.filter(caution => caution.starts_with("Same day")) == expected
  expect found.last_items(expected.size) == expected
}

test "a caution comes exactly when other ids would change the latest sale" (drawn: List<Offer>) {
  // Generated records are withdrawn too often to tie much.
  offers = drawn.first_items(6)
  expect_ties_are_told(offers)
  expect_ties_are_told(offers.map(offer => Offer { ..offer, is_sold: true }))
}

test "three records on one day get a caution exactly when the ids decide between them" {
  var offers = List<Offer>()
  for at in 0..3 {
    var earlier = List<Position>()
    for step in 1..3 {
      if each(false, true) { earlier.push((at + step) % 3) }
    }

    is_sold = each(false, true)
    offers.push(Offer { is_sold, is_priced: at == 1, is_on_second_day: false, earlier })
  }

  expect_ties_are_told(offers)
}

test "a sale that a circle leads to stays tied with it" {
  lines = """
    x,2026-01-01,A,sold,100,USD,total,y;z,
    y,2026-01-01,A,sold,100,USD,total,x,
    z,2026-01-01,A,sold,100,USD,total,,
    """
  [tie] = after_five_sales(lines) else panic("there should be one caution")
  expect tie.starts_with("Same day: x, y, z are")
  expect tie.ends_with("z is taken as the latest, by its id.")
}

test "ids of several words aren't looked for in an entry" {
  lines = """
    Ashby 12,2026-01-01,A,sold,100,USD,total,,
    Ashby 13,2026-01-02,A,sold,100,USD,total,,
    x,2026-01-03,A,sold,100,USD,total,Ashby 12 & Ashby 13,
    """
  expect after_five_sales(lines)
    == ["x refers to Ashby 12 & Ashby 13, which isn't in the file. Check its spelling."]
}

// The cautions as of the end of January 2026, apart from the one about too few sales.
fn as_of_january(lines: [Str], requests: [Text] = []) -> List<Text> {
  found = cautions_for(lines, samples.footing_as_of("2026-01-31"), requests)
  found.filter(caution => not caution.starts_with("Fewer than five"))
}

test "later sales are named after gaps, in the file's order, and neither tie nor lack a price" {
  expect as_of_january([
    "z,2026-02-01,A,sold,,,,a,",
    "a,2026-01-31,A,sold,,,,,",
    "w,2026-02-01,A,withdrawn,100,USD,total,,",
    "b,2026-02-01,A,sold,100,EUR,total,a,",
  ])
    == ["Left out for want of a price, premium or rate: a.", "Sold after the valuation date: z, b."]
}

test "a later sale can join two sales that then tie" {
  [tie, later] = as_of_january([
    "a,2026-01-01,A,sold,100,USD,total,,",
    "b,2026-01-01,A,sold,100,USD,total,,",
    "c,2026-02-01,A,sold,100,USD,total,a;b,",
  ]) else panic("there should be two cautions")
  expect tie.starts_with("Same day: a, b are") and later == "Sold after the valuation date: c."
}

test "a reference to or from a later sale is still checked against the dates" {
  expect as_of_january([
    "a,{each("2026-01-01", "2026-02-01")},A,sold,100,USD,total,b,",
    "b,2026-03-01,A,sold,100,USD,total,,",
  ])[0] == "a calls b earlier, but it's dated later. The dates decide."
}

test "a piece is only a suspected resale if it had sold by the valuation date" {
  vase = "a,2026-01-01,A,sold,100,USD,total,,Sèvres vase"
  later = "c,2026-02-01,A,sold,100,USD,total,b,Sèvres vase"
  expect as_of_january([vase, "b,,,unsold,,,,,", later]) == ["Sold after the valuation date: c."]
  expect as_of_january([vase, "b,2026-01-01,A,sold,100,USD,total,,", later])[0]
    .starts_with("Possible resale: a, c are")
}

test "excluded sales are named last, in the file's order and spelling, and not as gaps" {
  lines: [Str] = [
    "Z1,2026-01-01,A,sold,,,,,",
    "a,2026-01-02,A,sold,,,,,",
    "w,,,withdrawn,,,,,",
    "l,2026-02-01,A,sold,100,USD,total,,",
    "B1,2026-01-01,A,sold,100,USD,total,,",
    "c,2026-01-02,A,sold,100,USD,total,B1,",
  ]
  expect as_of_january(lines, ["b1, small", "l, painted", "w, carved", "z1, a copy"]) == [
    "Left out for want of a price, premium or rate: a.",
    "Sold after the valuation date: l.",
    "Left out at your request: Z1, B1.",
  ]
}

test "an excluded sale scatters no range" {
  lines: [Str] = ["a,2026-01-01,A,sold,100,USD,total,,", "b,2026-01-01,A,sold,201,USD,total,,"]
  expect as_of_january(lines)[0].starts_with("The prices are scattered")
  expect as_of_january(lines, ["b, royal"]) == ["Left out at your request: b."]
}

test "the cautions about resales, references and ties take no notice of an exclusion" {
  lines: [Str] = [
    "a,2026-01-01,A,sold,100,USD,total,,Sèvres vase",
    "b,2026-01-01,A,sold,100,USD,total,m1,Sèvres vase",
    "c,2026-01-01,A,sold,100,USD,total,m1,",
  ]
  before = as_of_january(lines)
  expect before.size == 5
  id = each("a", "b", "c")
  expect as_of_january(lines, ["{id}, a copy"]) == before + ["Left out at your request: {id}."]
}

// Whether a sale for 100 in 2006, when the index stood at a third of its level in 2026, and a sale
// at this price in 2026 are called scattered.
fn is_scattered_with_index(new_price: Str) -> Bool {
  footing = samples.indexed_footing("2026-01-31", "2006-01-01,50\n2026-01-01,150")
  new_sale = "b,2026-01-01,A,sold,{new_price},USD,total,,"
  cautions_for(["a,2006-01-01,A,sold,100,USD,total,,", new_sale], footing)
    .any(caution => caution.starts_with("The prices are scattered"))
}

test "the adjusted prices decide whether a range is scattered, and not what buyers paid" {
  expect is_scattered_with_index("100")
  expect not is_scattered_with_index("300")
}

fn are_described_alike(first: Str, second: Str) -> Bool {
  lines = ["x,2026-01-01,A,sold,1,USD,total,,{first}", "y,2026-01-01,A,sold,1,USD,total,,{second}"]
  cautions_for(lines.map(line => line[..]), samples.footing())
    .any(caution => caution.starts_with("Possible resale"))
}

test "no invisible character hides a suspected resale, wherever it is" {
  for code in 0..0xf_0000 {
    c = Char.of(u32(code)) else continue
    if not unicode.is_default_ignorable(c) { continue }
    expect wording("{c}Hart{c}ley {c} \u{1107}{c}\u{1162}\u{11a8}자{c}") == wording("Hartley 백자")
  }

  for c in "\u{200b}\u{2060}\u{feff}".chars {
    expect are_described_alike("Hartley bowl", "Hartley bowl{c}")
  }
}

test "no letter hides a suspected resale by being decomposed" {
  for code in 0..0x2_0000 {
    c = Char.of(u32(code)) else continue
    decomposed = unicode.nfd("{c}")
    if decomposed != "{c}" { expect wording("a{c}") == wording("a{decomposed}") }
  }
}

test "descriptions ignore the style of a dash or an apostrophe, and a Turkish i" {
  pasted = "Ashby{each("\u{ff07}", "\u{201b}", "\u{2032}")}s bowl\u{ff0d}stand"
  expect are_described_alike("Ashby's bowl-stand", pasted)
  expect are_described_alike("Iznik tile", each("İznik tile", "ıznık tile"))
}

test "different letters, or no words that can be seen, aren't a suspected resale" {
  (first, second) =
    each(("백자", "배자"), ("つぼ", "つほ"), ("мой", "мои"), ("?\u{200b}", "?\u{200b}"))
  expect not are_described_alike(first, second)
}
