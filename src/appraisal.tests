import random
import ./premiums
import ./samples
import ./spelling

fn appraised(lines: [Str], requests: [Text] = []) -> Appraisal {
  records = samples.records(lines)
  appraise(records, samples.footing(), exclusions.read(requests, records))
}

test "the range is drawn from each piece's latest sale, restated" {
  appraisal = appraised([
    "a,2024-01-01,A,sold,9000,USD,total,,",
    "b,2025-01-01,A,sold,8000,EUR,total,a,",
    "c,2026-01-05,A,sold,100,GBP,hammer,b,",
    "d,2026-01-05,A,sold,350,USD,total,,",
  ])
  expect appraisal.treatments
    is [:resold(2, :priced(_)), :resold(2, :unpriced(_)), :counted(_), :counted(_)]
  expect appraisal.range == Estimate { low: 250, median: 300, high: 350, set_aside: 0 }
}

test "a lot that didn't sell neither counts nor replaces a sale" {
  appraisal = appraised([
    "a,2024-01-01,A,sold,100,USD,total,,",
    "b,2025-01-01,A,{each("withdrawn", "unsold")},9000,USD,total,a,",
  ])
  expect appraisal.range == Estimate { low: 100, median: 100, high: 100, set_aside: 0 }
}

test "an earlier sale doesn't stand in for a latest one that can't be priced" {
  appraisal = appraised([
    "a,2024-01-01,A,sold,100,USD,total,,",
    "b,2025-01-01,A,sold,{each(",,", "200,EUR,total")},a,",
  ])
  expect appraisal.treatments is [:resold(1, _), :unpriced(_)]
  expect appraisal.range is none
}

test "nor does it for one that's excluded" {
  appraisal = appraised(
    [
      "a,{each("2024-01-01", "2025-01-01")},A,sold,100,USD,total,,",
      "b,2025-01-01,A,sold,{each(",,", "200,USD,total")},a,",
    ],
    ["b, a copy"],
  )
  expect appraisal.treatments is [:resold(1, _), :excluded("a copy", _)]
  expect appraisal.range is none
}

test "an excluded earlier sale keeps its reason, and still connects its piece's records" {
  appraisal = appraised(
    [
      "a,2023-01-01,A,sold,100,USD,total,,",
      "b,2024-01-01,A,sold,9000,USD,total,a,",
      "c,2025-01-01,A,sold,300,USD,total,b,",
    ],
    ["b, a charity sale"],
  )
  expect appraisal.treatments
    is [:resold(2, _), :excluded("a charity sale", :priced(_)), :counted(_)]
  expect appraisal.range == Estimate { low: 300, median: 300, high: 300, set_aside: 0 }
}

test "a reference finds an id that was pasted from a catalog" {
  (pasted, typed) = each(("A1\u{200b}", "A1"), ("Ashby’s 12", "Ashby's 12"))
  appraisal = appraised([
    "{pasted},2024-01-01,A,sold,100,USD,total,,",
    "b,2025-01-01,A,sold,200,USD,total,{typed},",
  ])
  expect appraisal.treatments is [:resold(1, _), :counted(_)]
}

// A character of a name, in each form that a reader would take for the same one.
table Glyph  | forms: [Str] {
  e          | ["e", "E"]
  e_acute    | ["é", "É", "e\u{301}", "e\u{200d}\u{301}"]
  one        | ["1"]
  two        | ["2"]
  apostrophe | ["'", "’", "‘", "ʼ", "´", "`", "\u{ff07}", "\u{201b}", "\u{2032}"]
  hyphen     | ["-", "\u{2010}", "\u{2011}", "–", "—", "\u{ff0d}"]
  i          | ["i", "I"]
  dotted_i   | ["İ", "I\u{307}"]
  dotless_i  | ["ı"]
  gap_and_e  | [" e", "  e", "\u{a0}e", " \u{200b} e"]
}

const invisible: [Str] = ["", "\u{200b}", "\u{ad}", "\u{200e}", "\u{2060}", "\u{feff}"]

fn spelled(name: [Glyph], edit rng: random.Rng) -> Text {
  var text = "n"
  for glyph in name {
    text.add(glyph.forms[rng.below(glyph.forms.size)])
    text.add(invisible[rng.below(invisible.size)])
  }

  text
}

test "ids and houses match exactly when they read alike" (a: List<Glyph>, b: Glyph, seed: u64) {
  name = a.first_items(4)
  var other = copy name, rng = random.new(seed)
  if not name.is_empty() and each(false, true) { other[rng.below(name.size)] = b }
  terms = premiums.read("house,currency,since,above,percent\n{spelled(name, edit rng)},USD,,0,25")
  first = "{spelled(name, edit rng)},2024-01-01,A,sold,100,USD,total,,"
  second = "b,2025-01-01,{spelled(other, edit rng)},sold,200,USD,hammer,{spelled(other, edit rng)},"
  appraisal = appraise(
    samples.records([first, second]),
    Footing { ..samples.footing(), premiums: terms },
    Exclusions {},
  )
  expect (appraisal.treatments[0] is :resold(_, _)) == (name == other)
  expect (appraisal.treatments[1] is :counted(_)) == (name == other)
}

test "every form of a character matches its own forms, and no others" {
  (a, b) = (each(Glyph.all), each(Glyph.all))
  for first in a.forms {
    for second in b.forms {
      expect (spelling.key("n{first}") == spelling.key("n{second}")) == (a == b)
    }
  }
}
