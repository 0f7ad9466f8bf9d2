import ./rows { Mistake }
import ./samples { date }

fn level(value: Factor) -> Level { Level { date: date("2020-01-01"), value } }

test "the newest level on or before the date is used, in whatever order they're listed" {
  index = samples.index("2020-03-01,130\n2020-01-01,62.5\n2020-06-01,999")
  expect index.level_on(date("2019-12-31")) fails :no_level
  expect index.level_on(date("2020-02-29")) == level(62.5)
  expect index.level_on(date("2020-03-01")).value == 130
  expect samples.index("").level_on(date("2020-03-01")) fails :no_level
}

test "a level is good for the allowed number of days, even if a later one is nearer" {
  index = samples.index("2020-01-01,100\n2021-01-03,110")
  expect index.level_on(date("2021-01-01")) == level(100)
  expect index.level_on(date("2021-01-02")) fails :stale_level(Level { value: 100, .. }, 366)
}

test "the file is read as the others are" {
  index = read("Note;LEVEL;Date\r\nfirst; 0.000000000001 ;2020-01-01\r\n;;\r\n", 0)
  expect index.levels == [level(0.000000000001)]
  expect read("date,rate\n2020-01-01,100", 0) fails Mistake { line: 1, .. }
}

test "a level may be repeated, but not contradicted" {
  repeated = "2020-01-01,100\n2020-01-01,100.0\n"
  expect samples.index(repeated).level_on(date("2020-01-01")) == level(100)
  expect samples.index(repeated + "2020-01-01,101") fails Mistake {
    line: 4,
    message: "line 2 has a different level for the same day",
  }
}

test "a level that can't be right is refused" {
  cell = each("0", "-1", "", `"1,275"`, "1e2", "100%", "0.0000000000001")
  expect samples.index("2020-01-01,{cell}") fails Mistake { line: 2, .. }
  expect samples.index("2020-01,100") fails Mistake { line: 2, .. }
}

test "an adjusted price is rounded once, with a half going up" {
  expect adjust(1000.01, level(200), level(100)) == 500.01
  expect adjust(0.01, level(300), level(100)) == 0
  expect adjust(1_000_000, level(3), level(1)) == 333_333.33
}

test "only a result that's too large to hold is none" {
  most = Money.units(Int.max_value())
  expect adjust(most, level(9_000_000), level(9_000_000)) == most
  expect adjust(most, level(100), level(100.000000000001)) is none
}
