// The auction records, as the appraiser gathered them.
import time { Date }
import unicode
import ./money { Amount, Currency }
import ./rows { Mistake, Row }
import ./sheet
import ./spelling

// `earlier` names other records of the same piece, which needn't be in the file.
pub data Lot { id: Id, earlier: List<Id>, description: Text, outcome: Outcome }

// Ids are shown as they were typed, and compared by their keys.
pub data Id { text: Text, key: Text }

pub fn Id.new(text: Str) -> Id { Id { text, key: spelling.key(text) } }

// A lot that didn't sell has no Price. What it lists is kept as text, only to be shown.
pub type Outcome = sold(Sale) | withdrawn(listed: Text) | unsold(listed: Text)

// The price is none if it wasn't disclosed.
pub data Sale { date: Date, house: Text, price: Price? }

pub data Price { amount: Amount, currency: Currency, basis: Basis } where amount > 0

// A hammer price is the winning bid. A total has the buyer's premium in it.
pub type Basis = hammer | total | unknown

pub fn Lot.sale(self) -> read Sale? {
  if @outcome is :sold(sale) { sale } else { none }
}

// With no valuation date, every sale is made in time.
pub fn Sale.is_made_by(self, as_of: Date?) -> Bool {
  // Claims call this too, so a slip here would otherwise change them with it.
  claim result == not (as_of is some(last_day) and @date > last_day)

  if as_of is some(date) { @date <= date } else { true }
}

// Returns its sale, unless that's after the valuation date.
pub fn Lot.sale_by(self, as_of: Date?) -> read Sale? {
  claim match result {
    some(sale) => @outcome == :sold(sale) and @is_sold_by(as_of)
    none => not @is_sold_by(as_of)
  }

  if @outcome is :sold(sale) and sale.is_made_by(as_of) { sale } else { none }
}

pub spec fn Lot.is_sold_by(self, as_of: Date?) -> Bool {
  @outcome is :sold(sale) and sale.is_made_by(as_of)
}

const columns: [Str] = [
  "id", "date", "house", "status", "price", "currency", "basis", "earlier", "description",
]

pub spec fn have_distinct_ids(records: [Lot]) -> Bool {
  every i, a in records {
    every j, b in records { i == j or a.id.key != b.id.key }
  }
}

pub fn read(text: Str) -> List<Lot> {
  claim if succeeds { have_distinct_ids(result) }

  var lots = List<Lot>(), lines_by_id = Map<Text, Int>()
  sheet.each_row(text, columns, row => {
    invariant have_distinct_ids(lots) and every lot in lots { lines_by_id.has(lot.id.key) }

    id = Id(row.name("id"))
    if id.text.has(';') or id.text.has(',') {
      fail row.unexpected("id", "free of commas and semicolons")
    }

    if lines_by_id.get(id.key) is some(first_line) {
      fail row.mistake("the id {id.text} is also on line {first_line}")
    }

    lines_by_id[id.key] = row.line
    description = row.text("description")
    lots.push(Lot { id, earlier: read_earlier(row), description, outcome: read_outcome(row) })
  })

  check_references(lots, lines_by_id)
  lots
}

// An entry in `earlier` may be no record's id, unless it's one of two slips. They're looked for in
// one pass, so that the one on the earlier line is reported.
fn check_references(lots: [Lot], lines_by_id: Map<Text, Int>) {
  var remark_lines = Map<Text, Int>()
  for lot in lots {
    line = lines_by_id[lot.id.key]
    for entry in lot.earlier {
      if lines_by_id.has(entry.key) { continue }
      refuse_ids_run_together(entry, line, lines_by_id)
      refuse_shared_remark(entry, line, edit remark_lines)
    }
  }
}

const word_separators = ascii_set(" /&+")

// Taken as one id, "A1 A2" would link to neither record, and the piece would count three times.
fn refuse_ids_run_together(entry: Id, line: Int, lines_by_id: Map<Text, Int>) {
  named =
    entry.text.split_in(word_separators).filter_map(word => lines_by_id.get(spelling.key(word)))
  if Set.of(named).size < 2 { return }
  message = "earlier has \"{entry.text}\", but ids are separated by semicolons"
  fail Mistake { line, message }
}

// Records that name the same missing id are one piece, so a remark such as "not known" or "0" would
// join all that have it. Remarks can't all be listed, so such an id needs a number.
// `remark_lines` keeps the line on which each remark was first seen.
fn refuse_shared_remark(entry: Id, line: Int, edit remark_lines: Map<Text, Int>) {
  if entry.is_numbered() { return }
  first_line = remark_lines.get_or_insert(entry.key, line)
  if first_line == line { return }
  message = "earlier has \"{entry.text}\", as on line {first_line}, but no record has that id. "
    + "Remove it, or use an id such as A1 if they're the same piece"
  fail Mistake { line, message }
}

// True of 12, A12 and A0, but not of a zero by itself, which is a way to say that there's none.
fn Id.is_numbered(self) -> Bool {
  @key.bytes.any(byte => byte is '1'..='9')
    or (@key.has('0') and @key.chars.any(c => unicode.is_letter(c)))
}

// These are never taken for references, even if a record has one as its id.
const placeholders: [Str] = ["-", "--", "?", "n/a", "na", "no", "none", "unknown", "yes"]

fn read_earlier(row: Row) -> List<Id> {
  // Taken as one id, "A1, A2" would link to neither record, and the piece would count three times.
  if row.text("earlier").has(',') {
    fail row.unexpected("earlier", "ids separated by semicolons")
  }

  names = row.text("earlier").split(';').map(name => spelling.normalize_spaces(name))
  ids = names.filter(name => not name.is_empty()).map(name => Id(name))
  if ids.any(id => placeholders.has(id.key)) { fail row.unexpected("earlier", "ids, or blank") }
  ids
}

fn read_outcome(row: Row) -> Outcome {
  match row.text("status").lower_ascii() {
    "sold" =>
      :sold(Sale { date: row.date("date"), house: row.name("house"), price: read_price(row) })
    "withdrawn" => :withdrawn(row.text("price"))
    "unsold" | "passed" | "bought in" => :unsold(row.text("price"))
    else => fail row.unexpected("status", "sold, withdrawn or unsold")
  }
}

fn read_price(row: Row) -> Price? {
  if row.is_blank("price") { return none }
  amount = row.amount("price")
  if amount == 0 {
    fail row.unexpected("price", "above 0, or blank if it wasn't disclosed")
  }

  basis = Basis.from_name(row.text("basis").lower_ascii())
    else fail row.unexpected("basis", "hammer (without the premium), total (with it) or unknown")
  Price { amount, currency: row.currency("currency"), basis }
}
