import ./samples

fn appraised(lines: [Str], requests: [Text] = []) -> Appraisal {
  records = samples.records(lines)
  appraise(records, samples.footing(), exclusions.read(requests, records))
}

test "the range is drawn from each piece's latest sale, restated" {
  appraisal = appraised([
    "a,2024-01-01,A,sold,9000,USD,total,,",
    "b,2025-01-01,A,sold,8000,EUR,total,a,",
    "c,2026-01-05,A,sold,100,GBP,hammer,b,",
    "d,2026-01-05,A,sold,350,USD,total,,",
  ])
  expect appraisal.treatments
    is [:resold(2, :priced(_)), :resold(2, :unpriced(_)), :counted(_), :counted(_)]
  expect appraisal.range == Estimate { low: 250, median: 300, high: 350, set_aside: 0 }
}

test "a lot that didn't sell neither counts nor replaces a sale" {
  appraisal = appraised([
    "a,2024-01-01,A,sold,100,USD,total,,",
    "b,2025-01-01,A,{each("withdrawn", "unsold")},9000,USD,total,a,",
  ])
  expect appraisal.range == Estimate { low: 100, median: 100, high: 100, set_aside: 0 }
}

test "an earlier sale doesn't stand in for a latest one that can't be priced" {
  appraisal = appraised([
    "a,2024-01-01,A,sold,100,USD,total,,",
    "b,2025-01-01,A,sold,{each(",,", "200,EUR,total")},a,",
  ])
  expect appraisal.treatments is [:resold(1, _), :unpriced(_)]
  expect appraisal.range is none
}

test "an earlier sale doesn't stand in for a latest one that's excluded" {
  appraisal = appraised(
    [
      "a,{each("2024-01-01", "2025-01-01")},A,sold,100,USD,total,,",
      "b,2025-01-01,A,sold,{each(",,", "200,USD,total")},a,",
    ],
    ["b, a copy"],
  )
  expect appraisal.treatments is [:resold(1, _), :excluded("a copy", _)]
  expect appraisal.range is none
}

test "an excluded earlier sale keeps its reason, and still connects its piece's records" {
  appraisal = appraised(
    [
      "a,2023-01-01,A,sold,100,USD,total,,",
      "b,2024-01-01,A,sold,9000,USD,total,a,",
      "c,2025-01-01,A,sold,300,USD,total,b,",
    ],
    ["b, a charity sale"],
  )
  expect appraisal.treatments
    is [:resold(2, _), :excluded("a charity sale", :priced(_)), :counted(_)]
  expect appraisal.range == Estimate { low: 300, median: 300, high: 300, set_aside: 0 }
}
