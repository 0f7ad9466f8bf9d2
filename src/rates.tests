import ./rows { Mistake }
import ./samples

fn read_lines(lines: Str) -> Rates { read("date,from,to,rate\n{lines}") }

fn Rates.dollars_for_100_pounds(self, date: Str) -> Amount? {
  quote = try @latest("GBP", "USD", samples.date(date))
  quote.convert(100, "GBP")
}

test "the newest rate on or before the date is used, in whatever order they're listed" {
  rates = read_lines("2026-03-01,GBP,USD,1.3\n2026-01-01,GBP,USD,1.2\n2026-02-01,GBP,EUR,1.1")
  expect rates.dollars_for_100_pounds("2025-12-31") is none
  expect rates.dollars_for_100_pounds("2026-02-28") == 120
  expect rates.dollars_for_100_pounds("2026-03-01") == 130
}

test "a rate works in both directions, and the direct one wins a tie" {
  rates = read_lines("2026-01-01,USD,GBP,0.8\n2026-01-01,GBP,USD,1.2\n2026-02-01,USD,GBP,0.6")
  expect rates.dollars_for_100_pounds("2026-01-01") == 120
  expect rates.dollars_for_100_pounds("2026-02-01") == 166.67
}

test "a result too large to hold is none" {
  quote = Quote { date: Date.from_day_number(0), base: "GBP", counter: "USD", rate: 2 }
  expect quote.convert(Money.units(Int.max_value()), "GBP") is none
}

test "a rate may be repeated, but not contradicted" {
  first = "2026-01-01,GBP,USD,1.2\n"
  expect read_lines(first + first).dollars_for_100_pounds("2026-01-01") == 120
  expect read_lines(first + "2026-01-01,GBP,USD,1.3") fails Mistake {
    line: 3,
    message: "line 2 has a different rate for the same day",
  }
}

test "a rate that can't be right is refused" {
  cells = each("GBP,USD,0", "GBP,USD,-1", "GBP,USD,", `GBP,USD,"1,275"`, "GBP,GBP,2")
  expect read_lines("2026-01-01,{cells}") fails Mistake { line: 2, .. }
}

type Code = gbp | usd | eur
type Day = Int where 1 <= it <= 4
data Line { day: Day, from: Code, to: Code }

test "each rate that's read is found on its own day, and no other" (generated: List<Line>) {
  lines = Set.of(generated.filter(line => line.from != line.to)).keys()
  rates = read_lines(
    List
      .filled_by(lines.size, at => {
        line = lines[at]
        "2026-01-0{line.day},{line.from.name},{line.to.name},{at + 1}\n"
      })
      .join("")
  )

  wanted = Line { day: each(1..=4), from: :gbp, to: each(Code.usd, :eur) }
  date = samples.date("2026-01-0{wanted.day}")
  found = rates.latest("GBP", wanted.to.name.upper_ascii(), date)
  at = lines.find(wanted) else lines.find(Line { ..wanted, from: wanted.to, to: :gbp })
  if at is some(k) {
    expect found is some(quote) and quote.date == date and quote.rate == Ratio(k + 1)
    expect found?.base.lower_ascii() == lines[k].from.name
  } else {
    expect found?.date != date
  }
}
