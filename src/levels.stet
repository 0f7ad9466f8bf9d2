// The appraiser's price index: its dated levels, and how two of them adjust a price.
import time { Date }
import ./contradictions { SeenFactors }
import ./money { Amount, Factor, Money, Ratio }
import ./sheet

pub data Level { date: Date, value: Factor }

// Brings an amount from one level to another, to the nearest cent. Returns none if that's too large
// to hold.
pub fn adjust(amount: Amount, from: Level, to: Level) -> Amount? {
  // A half goes up, and only a result that's too large is refused.
  claim match result {
    some(value) => value.units == adjusted_units(amount.units, from, to)
    none => adjusted_units(amount.units, from, to) > Int.max_value()
  }

  // The result is within half a cent of the exact value.
  claim if result is some(value) {
    2 * (value.units * from.value.units - amount.units * to.value.units).abs() <= from.value.units
  }

  // A rising market never lowers a price, and a falling one never raises it.
  claim if to.value >= from.value and result is some(value) { value >= amount }
  claim if to.value <= from.value { result is some(value) and value <= amount }

  Amount.of(try Money(amount).mul_div_decimal(Ratio(to.value), Ratio(from.value), :half_up))
}

pub spec fn adjusted_units(units: Int, from: Level, to: Level) -> Int {
  (2 * units * to.value.units + from.value.units) / (2 * from.value.units)
}

// `max_age` is the number of days after its date for which a level may be used.
pub type Index { pub readonly levels: List<Level>, pub readonly max_age: Size }
  claim every j in 0..@levels.size {
    every i in 0..j { @levels[i].date <= @levels[j].date }
  }

pub fn Index.of(levels: [Level], max_age: Size) -> Index {
  // No level is lost, and none is made up.
  claim every level: Level { result.levels.has(level) == levels.has(level) }
  claim result.max_age == max_age

  Index { levels: levels.sorted_by(level => level.date), max_age }
}

// Why a date has no level.
pub type Lack = no_level | stale_level(Level, max_age: Size)

// Returns the newest level that isn't after the date, unless it's too old.
pub fn Index.level_on(self, date: Date) -> Level {
  claim if succeeds { @gives(result, date) }
  claim if fails Lack(lack) { @lacks(lack, date) }

  level =
    @levels[..@levels.partition_point(level => level.date <= date)].last() else fail Lack.no_level
  if time.days_between(level.date, date) > @max_age { fail Lack.stale_level(level, @max_age) }
  level
}

spec fn Index.is_newest(self, level: Level, date: Date) -> Bool {
  @levels.has(level) and level.date <= date and every other in @levels {
    if other.date <= date { other.date <= level.date }
  }
}

// True if this is the date's level.
pub spec fn Index.gives(self, level: Level, date: Date) -> Bool {
  @is_newest(level, date) and time.days_between(level.date, date) <= @max_age
}

pub spec fn Index.lacks(self, lack: Lack, date: Date) -> Bool {
  match lack {
    :no_level => every level in @levels { level.date > date }
    :stale_level(level, max_age) => max_age == @max_age
      and @is_newest(level, date)
      and time.days_between(level.date, date) > @max_age
  }
}

pub fn read(text: Str, max_age: Size) -> Index {
  var levels = List<Level>(), seen = SeenFactors<Date>("level")
  sheet.each_row(text, ["date", "level"], row => {
    level = Level { date: row.date("date"), value: row.factor("level") }
    seen.add(level.date, level.value, row)
    levels.push(level)
  })

  Index.of(levels, max_age)
}
