import ./samples

fn cautions_for(lines: [Str]) -> List<Text> {
  records = samples.records(lines)
  list(records, appraisal.appraise(records, samples.footing()))
}

// Five sales that give no cause for caution, and then these lines.
fn after_five_sales(lines: Str) -> List<Text> {
  cautions_for([
    "a,2026-01-01,A,sold,100,USD,total,,Sèvres vase",
    "b,2026-01-01,A,sold,100,USD,total,,Meissen vase",
    "c,2026-01-01,A,sold,100,USD,total,,",
    "d,2026-01-01,A,sold,100,USD,total,,",
    "e,2026-01-01,A,sold,100,USD,total,,",
    lines,
  ])
}

expect after_five_sales("") == []

test "few and scattered prices are pointed out" {
  [few, scattered] = cautions_for([
    "a,2026-01-01,A,sold,100,USD,total,,",
    "b,2026-01-01,A,sold,201,USD,total,,",
  ]) else panic("there should be two cautions")
  expect few.starts_with("Fewer than five") and scattered.starts_with("The prices are scattered")
}

test "sales that couldn't be priced are named" {
  expect after_five_sales("x,2026-01-01,A,sold,1,EUR,total,,\ny,2026-01-01,A,sold,,,,,")
    == ["Left out for want of a price, premium or rate: x, y."]
}

test "a matching description is suspected only between unlinked pieces that sold" {
  suspected = after_five_sales("x,2026-02-01,A,sold,100,USD,total,,Vase (SEVRES)")
  expect suspected.size == 1 and suspected[0].starts_with("Possible resale: a, x are")
  expect after_five_sales("x,2026-02-01,A,sold,100,USD,total,a,Sèvres vase") == []
  expect after_five_sales("x,,,withdrawn,,,,,Sèvres vase") == []
}

test "a reference that looks like a slip is pointed out" {
  expect after_five_sales("x,2026-02-01,A,sold,100,USD,total,aa,")
    == ["x refers to aa, which isn't in the file. Check its spelling."]
  expect after_five_sales("x,2026-02-01,A,sold,100,USD,total,see a,")
    == ["x refers to see a, which isn't in the file. Check its spelling."]
  expect after_five_sales("x,2026-02-01,A,sold,100,USD,total,X,") == ["x refers to itself."]
  expect after_five_sales("x,2025-02-01,A,sold,100,USD,total,a,")
    == ["x calls a earlier, but it's dated later. The dates decide."]
}

test "a replaced sale isn't named for lacking a rate" {
  expect after_five_sales("x,2025-01-01,A,sold,1,EUR,total,,\ny,2026-01-01,A,sold,100,USD,total,x,")
    == []
}

// What a record may have in `earlier`, and which missing id that is. The record a is in the file.
table Reference    | typed: Str  | missing: Int? {
  minus_one        | "-1"        | 1
  pasted_minus_one | "–1"        | 1
  ashby            | "Ashby 12"  | 2
  lower_ashby      | "ashby 12"  | 2
  varenne          | "Varenne 7" | 3
  present          | "A"         | none
}

test "every missing id that joins records is pointed out" (drawn: List<(Bool, List<Reference>)>) {
  rows = drawn.first_items(5).map(((_, references)) => copy references.first_items(3))
  lines = List.filled_by(rows.size, at => {
    status = if drawn[at].0 { "sold" } else { "withdrawn" }
    earlier = rows[at].map(reference => reference.typed).join(";")
    "x{9 - at},2026-02-0{at + 1},A,{status},100,USD,total,{earlier},"
  })

  var expected = List<Text>(), seen = Set<Int>()
  for reference in rows.flat_map(row => row) {
    missing = reference.missing else continue
    if not seen.add(missing) { continue }
    var ids = List<Text>()
    for at, row in rows {
      if row.any(other => other.missing == missing) { ids.push("x{9 - at}") }
    }

    if ids.size < 2 { continue }
    expected.push(
      "{ids.join(", ")} are treated as one piece, since each refers to {reference.typed}, "
        + "which isn't in the file."
    )
  }

  // They follow the cautions about spelling, which are all still there.
  found = after_five_sales(lines.join("\n"))
  slips = rows.sum(row => row.count(reference => reference.missing is not none))
  expect found.size == slips + expected.size and found[slips..] == expected
  expect found[..slips].all(caution => caution.ends_with("Check its spelling."))
}
