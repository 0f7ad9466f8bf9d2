import random
import ./appraisal { appraise }
import ./exclusions { Exclusions }
import ./premiums
import ./pricing { Footing }
import ./samples

test "a reference finds an id that was pasted from a catalog" {
  (pasted, typed) = each(("A1\u{200b}", "A1"), ("Ashby’s 12", "Ashby's 12"))
  records = samples.records([
    "{pasted},2024-01-01,A,sold,100,USD,total,,",
    "b,2025-01-01,A,sold,200,USD,total,{typed},",
  ])
  outcome = appraise(records, samples.footing(), Exclusions {})
  expect outcome.treatments is [:resold(1, _), :counted(_)]
}

// A character of a name, in each form that a reader would take for the same one.
table Glyph  | forms: [Str] {
  e          | ["e", "E"]
  e_acute    | ["é", "É", "e\u{301}", "e\u{200d}\u{301}"]
  one        | ["1"]
  two        | ["2"]
  apostrophe | ["'", "’", "‘", "ʼ", "´", "`", "\u{ff07}", "\u{201b}", "\u{2032}"]
  hyphen     | ["-", "\u{2010}", "\u{2011}", "–", "—", "\u{ff0d}"]
  i          | ["i", "I"]
  dotted_i   | ["İ", "I\u{307}"]
  dotless_i  | ["ı"]
  gap_and_e  | [" e", "  e", "\u{a0}e", " \u{200b} e"]
}

const invisible: [Str] = ["", "\u{200b}", "\u{ad}", "\u{200e}", "\u{2060}", "\u{feff}"]

fn spelled(name: [Glyph], edit rng: random.Rng) -> Text {
  var text = "n"
  for glyph in name {
    text.add(glyph.forms[rng.below(glyph.forms.size)])
    text.add(invisible[rng.below(invisible.size)])
  }

  text
}

test "ids and houses match exactly when they read alike" (a: List<Glyph>, b: Glyph, seed: u64) {
  name = a.first_items(4)
  var other = copy name, rng = random.new(seed)
  if not name.is_empty() and each(false, true) { other[rng.below(name.size)] = b }
  terms = premiums.read("house,currency,since,above,percent\n{spelled(name, edit rng)},USD,,0,25")
  first = "{spelled(name, edit rng)},2024-01-01,A,sold,100,USD,total,,"
  second = "b,2025-01-01,{spelled(other, edit rng)},sold,200,USD,hammer,{spelled(other, edit rng)},"
  outcome = appraise(
    samples.records([first, second]),
    Footing { ..samples.footing(), premiums: terms },
    Exclusions {},
  )
  expect (outcome.treatments[0] is :resold(_, _)) == (name == other)
  expect (outcome.treatments[1] is :counted(_)) == (name == other)
}

test "every form of a character matches its own forms, and no others" {
  (a, b) = (each(Glyph.all), each(Glyph.all))
  for first in a.forms {
    for second in b.forms { expect (key("n{first}") == key("n{second}")) == (a == b) }
  }
}
