import ./levels
import ./lots
import ./premiums
import ./rates
import ./samples

// A column of numbers, the largest that it takes, and a file with # for one of its cells.
table Number | limit: Str             | file: Str {
  level      | "9223372.036854775807" | "date;level\n2026-01-01;#"
  rate       | "9223372.036854775807" | "date;from;to;rate\n2026-01-01;GBP;USD;#"
  above      | "92233720368547758.07" | "house;currency;since;above;percent\nA;USD;;0;5\nA;USD;;#;5"
  price      | "92233720368547758.07" | one_sale
}

const one_sale = samples.sales_file("a,2026-01-01,A,sold,#,USD,total,,").replace(",", ";")

fn Number.verdict(self, cell: Str) -> Text {
  text = @file.replace("#", cell)
  match self {
    :level => _ = levels.read(text, 0) catch e { return e.message }
    :rate => _ = rates.read(text) catch e { return e.message }
    :above => _ = premiums.read(text) catch e { return e.message }
    :price => _ = lots.read(text) catch e { return e.message }
  }

  "accepted"
}

fn Number.too_large(self, cell: Str) -> Text {
  "{@name} is \"{cell}\", which is too large: the limit is {@limit}"
}

type Digit = Int where 0 <= it <= 9

test "a number that's well written is accepted up to its limit, and is too large beyond it" (
  drawn: List<Digit>,
) {
  number = each(Number.all)
  whole = "9{drawn.map(digit => "{digit}").join("")}".pad_end(each(1..=24), '0')
  (most, _) = number.limit.cut('.')
  cell = whole + each("", ".00")
  fits = (whole.size, whole[..]) <= (most.size, most)
  expect number.verdict(cell) == if fits { "accepted" } else { number.too_large(cell) }
}

test "the limit that a message gives is the very last number that's accepted" {
  number = each(Number.all)
  next = "{number.limit.trim_suffix("7")}8"
  expect number.verdict(each("", "000") + number.limit) == "accepted"
  expect number.verdict(next) == number.too_large(next)
}

test "an amount with thousands separators may be too large" {
  (number, cell) = (each(Number.price, :above), "100,000,000,000,000,000")
  expect number.verdict("92,233,720,368,547,758.07") == "accepted"
  expect number.verdict(cell) == number.too_large(cell)
}

test "a large number that's badly written is refused for how it's written" {
  digits = "9".repeat(21)
  cell = each("-{digits}", "{digits}.1234567890123", "{digits},50", "{digits},500", "1e30")
  expect each(Number.all).verdict(cell).contains("but should be")
}
