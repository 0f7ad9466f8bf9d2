import ./samples

fn cautions_for(lines: [Str]) -> List<Text> {
  records = samples.records(lines)
  list(records, appraisal.appraise(records, samples.footing()))
}

// Five sales that give no cause for caution, and then these lines.
fn after_five_sales(lines: Str) -> List<Text> {
  cautions_for([
    "a,2026-01-01,A,sold,100,USD,total,,Sèvres vase",
    "b,2026-01-01,A,sold,100,USD,total,,Meissen vase",
    "c,2026-01-01,A,sold,100,USD,total,,",
    "d,2026-01-01,A,sold,100,USD,total,,",
    "e,2026-01-01,A,sold,100,USD,total,,",
    lines,
  ])
}

expect after_five_sales("") == []

test "few and scattered prices are pointed out" {
  [few, scattered] = cautions_for([
    "a,2026-01-01,A,sold,100,USD,total,,",
    "b,2026-01-01,A,sold,201,USD,total,,",
  ]) else panic("there should be two cautions")
  expect few.starts_with("Fewer than five") and scattered.starts_with("The prices are scattered")
}

test "sales that couldn't be priced are named" {
  expect after_five_sales("x,2026-01-01,A,sold,1,EUR,total,,\ny,2026-01-01,A,sold,,,,,")
    == ["Left out for want of a price, premium or rate: x, y."]
}

test "a matching description is suspected only between unlinked pieces that sold" {
  suspected = after_five_sales("x,2026-02-01,A,sold,100,USD,total,,Vase (SEVRES)")
  expect suspected.size == 1 and suspected[0].starts_with("Possible resale: a, x are")
  expect after_five_sales("x,2026-02-01,A,sold,100,USD,total,a,Sèvres vase") == []
  expect after_five_sales("x,,,withdrawn,,,,,Sèvres vase") == []
}

test "a reference that looks like a slip is pointed out" {
  expect after_five_sales("x,2026-02-01,A,sold,100,USD,total,aa,")
    == ["x refers to aa, which isn't in the file. Check its spelling."]
  expect after_five_sales("x,2026-02-01,A,sold,100,USD,total,see a,")
    == ["x refers to see a, which isn't in the file. Check its spelling."]
  expect after_five_sales("x,2026-02-01,A,sold,100,USD,total,X,") == ["x refers to itself."]
  expect after_five_sales("x,2025-02-01,A,sold,100,USD,total,a,")
    == ["x calls a earlier, but it's dated later. The dates decide."]
}

test "a replaced sale isn't named for lacking a rate" {
  expect after_five_sales("x,2025-01-01,A,sold,1,EUR,total,,\ny,2026-01-01,A,sold,100,USD,total,x,")
    == []
}
