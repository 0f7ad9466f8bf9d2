// Amounts, factors and currencies, and how they're written in the appraiser's files.

pub type Money = Decimal(2)
pub type Amount = Money where it >= 0

pub type Ratio = Decimal(12)

// What an amount is multiplied or divided by: an exchange rate or an index level.
pub type Factor = Ratio where it > 0

// A code such as USD.
pub type Currency = Text where is_currency_code(it)

pub fn is_currency_code(code: Str) -> Bool {
  code.size == 3 and code.bytes.all(byte => byte is 'A'..='Z')
}

pub fn parse_currency(text: Str) -> Currency? { Currency.of(text.upper_ascii()) }

fn is_digits(text: Str) -> Bool {
  not text.is_empty() and text.bytes.all(byte => byte.is_digit())
}

// Why a number can't be read. One that's too large is well written, and `limit` is the largest.
pub type BadNumber = malformed | too_large(limit: Text)

// Reads digits with an optional decimal point. An exponent is refused, because a spreadsheet that
// writes 1.23E+07 has dropped digits. So are extra places, because 1.500 may mean 1500.
pub fn parse_decimal<D: Decimal>(text: Str) -> D {
  (whole, fraction) = text.cut('.')
  if not is_digits(whole) { fail BadNumber.malformed }
  if fraction is some(digits) and (not is_digits(digits) or digits.size > D.places) {
    fail BadNumber.malformed
  }

  D.read(text) else fail BadNumber.too_large(D.units(Int.max_value()).text())
}

// Reads 12500, 12500.50 or 12,500.50. Commas have to group thousands, so 12,50 isn't read as 1250.
pub fn parse_amount(text: Str) -> Amount {
  digits = text.replace(",", "")
  if text.has(',') and (text.starts_with("0") or text != digits.with_commas()) {
    fail BadNumber.malformed
  }

  Amount.of(parse_decimal<Money>(digits)) else panic("digits have no sign")
}

pub fn show(amount: Money) -> Text { amount.text().with_commas() }
