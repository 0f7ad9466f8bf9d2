// What the appraiser should look at before relying on a range. None of it changes the range.
import text_search
import unicode
import ./appraisal { Appraisal, Treatment }
import ./lots { Lot }
import ./pieces { Standing }
import ./pricing { Footing }
import ./spelling

pub fn list(records: [Lot], outcome: Appraisal, footing: Footing) -> List<Text> {
  positions = pieces.positions(records)
  standings = pieces.standings(records, footing.as_of())
  about_range(outcome)
    + about_unpriced(records, outcome, footing)
    + about_suspected_resales(records, standings)
    + about_references(records, positions)
    + about_shared_missing_ids(records, positions)
    + about_ties(records, standings)
    + about_later_sales(records, outcome)
    + about_exclusions(records, outcome)
}

fn about_range(outcome: Appraisal) -> List<Text> {
  range = outcome.range else return []
  var found = List<Text>()
  if range.is_from_few_prices() {
    found.push("Fewer than five sales were counted, so the range is only a rough guide.")
  }

  if range.is_scattered() {
    found.push("The prices are scattered: the top of the range is more than twice the bottom.")
  }

  found
}

fn about_unpriced(records: [Lot], outcome: Appraisal, footing: Footing) -> List<Text> {
  wanted = if footing.indexing() is none {
    "a price, premium or rate"
  } else {
    "a price, premium, rate or index level"
  }

  naming("Left out for want of {wanted}", records, outcome, each => each is :unpriced(_))
}

fn about_later_sales(records: [Lot], outcome: Appraisal) -> List<Text> {
  naming("Sold after the valuation date", records, outcome, each => each is :sold_later)
}

fn about_exclusions(records: [Lot], outcome: Appraisal) -> List<Text> {
  naming("Left out at your request", records, outcome, each => each is :excluded(_, _))
}

// Returns a caution that lists the records with some treatment, if there are any.
fn naming(
  label: Str,
  records: [Lot],
  outcome: Appraisal,
  is_named: fn(Treatment) -> Bool,
) -> List<Text> {
  var ids = List<Text>()
  for i, lot in records {
    if is_named(outcome.treatments[i]) { ids.push(lot.id.text) }
  }

  if ids.is_empty() { [] } else { ["{label}: {ids.join(", ")}."] }
}

// Two pieces can share a description, so a match is only pointed out, and never merged.
fn about_suspected_resales(records: [Lot], standings: [Standing]) -> List<Text> {
  // For each wording, the first record of each piece that has it.
  var alike = Map<List<Text>, Map<Size, Text>>()
  for i, lot in records {
    piece = standings[i].latest else continue
    words = wording(lot.description)
    if words.is_empty() { continue }
    _ = alike.get_or_insert(words, Map()).get_or_insert(piece, lot.id.text)
  }

  alike.values().filter(ids => ids.size > 1).map(ids => {
    "Possible resale: {ids.values().join(", ")} are described alike, but no reference links them, "
      + "so they're treated as different pieces."
  })
}

// A description's words, without regard to case, accents, punctuation, order, invisible characters
// or whether letters are composed.
fn wording(description: Str) -> List<Text> {
  var spaced = ""
  for c in text_search.fold(unicode.nfd(spelling.normalize_characters(description))).chars {
    spaced.push_char(if unicode.is_punctuation_or_symbol(c) { ' ' } else { c })
  }

  spaced.words().map(word => Text(word)).sorted()
}

fn about_references(records: [Lot], positions: Map<Text, Size>) -> List<Text> {
  var found = List<Text>()
  for lot in records {
    for id in lot.earlier {
      at = positions.get(id.key) else {
        found.push(
          "{lot.id.text} refers to {id.text}, which isn't in the file. Check its spelling."
        )
        continue
      }

      if id.key == lot.id.key { found.push("{lot.id.text} refers to itself.") }
      if lot.sale() is some(sale) and records[at].sale() is some(other) and other.date > sale.date {
        found.push("{lot.id.text} calls {id.text} earlier, but it's dated later. The dates decide.")
      }
    }
  }

  found
}

// An id with no record, as it's first spelled, and the records that name it.
data MissingId { text: Str, named_by: List<Str> = [] }

fn about_shared_missing_ids(records: [Lot], positions: Map<Text, Size>) -> List<Text> {
  var by_key = Map<Text, MissingId>()
  for lot in records {
    for id in lot.earlier {
      if positions.has(id.key) { continue }
      edit missing = by_key.get_or_insert(id.key, MissingId { text: id.text })
      if missing.named_by.last() != lot.id.text { missing.named_by.push(lot.id.text) }
    }
  }

  by_key.values().filter(missing => missing.named_by.size > 1).map(missing => {
    "{missing.named_by.join(", ")} are treated as one piece, since each refers to {missing.text}, "
      + "which isn't in the file."
  })
}

fn about_ties(records: [Lot], standings: [Standing]) -> List<Text> {
  var tied_by_latest = Map<Size, List<Str>>()
  for i, standing in standings {
    if standing.is_contender and standing.latest is some(latest) {
      tied_by_latest.get_or_insert(latest, []).push(records[i].id.text)
    }
  }

  tied_by_latest.filter_map((latest, ids) => {
    if ids.size < 2 { return none }
    sale = records[latest].sale() else panic("only a sale is the latest")
    "Same day: {ids.join(", ")} are sales of one piece on {sale.date}, and the references don't "
      + "say which was later. {records[latest].id.text} is taken as the latest, by its id."
  })
}
