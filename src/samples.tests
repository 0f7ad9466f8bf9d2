// Inputs and helpers that several modules' tests share.
import time { Date }
import ./levels { Index }
import ./lots { Lot }
import ./premiums
import ./pricing { Footing }
import ./rates
import ./rows { Mistake }
import ./valuation { Valuation }

// Dollars, with one house that charges 25% up to 1,000 and 20% above, and one rate for pounds.
pub fn footing() -> Footing {
  Footing {
    currency: "USD",
    premiums: premiums.read("house,currency,since,above,percent\nA,GBP,,0,25\nA,GBP,,1000,20"),
    rates: rates.read("date,from,to,rate\n2026-01-01,GBP,USD,2"),
    max_rate_age: 31,
  }
}

const sales_header = "id,date,house,status,price,currency,basis,earlier,description"

pub fn sales_file(lines: Str) -> Text { "{sales_header}\n{lines}" }

pub fn records(lines: [Str]) -> List<Lot> { lots.read(sales_file(lines.join("\n"))) }

pub fn date(text: Str) -> Date { Date.parse(text) else panic("that's a date") }

pub fn footing_as_of(day: Str) -> Footing {
  Footing { ..footing(), valuation: Valuation(date(day)) }
}

pub fn index(lines: Str) -> Index { levels.read("date,level\n{lines}", 366) }

pub fn indexed_footing(day: Str, level_lines: Str) -> Footing {
  Footing { ..footing(), valuation: Valuation.indexed(date(day), index(level_lines)) }
}

// Returns the line and the message with which `read` refuses the text.
pub fn mistake_in<T: Owned>(text: Str, read: fn(Str) -> T fails Mistake) -> Text {
  _ = read(text) catch e { return "{e.line}: {e.message}" }
  "no mistake"
}
