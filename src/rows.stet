// Reads the cells of one row of a file, and words the mistakes in them.
import time { Date }
import ./money { Amount, BadNumber, Currency, Factor, Ratio }

pub data Mistake { line: Int, message: Text }

pub type Row { pub readonly line: Int, cells: Map<Text, Text> }

// Each cell is kept under the name of its column.
pub fn Row.new(line: Int, take cells: Map<Text, Text>) -> Row { Row { line, cells } }

// Returns the cell's words, with one space between them.
pub fn Row.text(self, column: Str) -> Str {
  @cells.get(column) else panic("the column was asked for when the file was read")
}

pub fn Row.is_blank(self, column: Str) -> Bool { @text(column).is_empty() }

pub fn Row.mistake(self, message: Str) -> Mistake { Mistake { line: @line, message } }

pub fn Row.unexpected(self, column: Str, expected: Str) -> Mistake {
  found = if @is_blank(column) { "blank" } else { "\"{@text(column)}\"" }
  @mistake("{column} is {found}, but should be {expected}")
}

fn Row.bad_number(self, column: Str, problem: BadNumber, expected: Str) -> Mistake {
  :too_large(limit) = problem else return @unexpected(column, expected)
  @mistake("{column} is \"{@text(column)}\", which is too large: the limit is {limit}")
}

pub fn Row.name(self, column: Str) -> Text {
  if @is_blank(column) { fail @unexpected(column, "filled in") }
  @text(column)
}

pub fn Row.date(self, column: Str) -> Date {
  Date.parse(@text(column)) else fail @unexpected(column, "a date such as 2026-03-31")
}

pub fn Row.amount(self, column: Str) -> Amount {
  money.parse_amount(@text(column)) catch e {
    fail @bad_number(column, e, "an amount such as 12500.50")
  }
}

pub fn Row.factor(self, column: Str) -> Factor {
  expected = "a number such as 1.2745, above 0 and with at most 12 places"
  number = money.parse_decimal<Ratio>(@text(column)) catch e {
    fail @bad_number(column, e, expected)
  }

  Factor.of(number) else fail @unexpected(column, expected)
}

pub fn Row.currency(self, column: Str) -> Currency {
  money.parse_currency(@text(column)) else fail @unexpected(column, "a code such as USD")
}
