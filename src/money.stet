// Amounts and currencies, and how they're written in the appraiser's files.

pub type Money = Decimal(2)
pub type Amount = Money where it >= 0

// A code such as USD.
pub type Currency = Text where is_currency_code(it)

pub fn is_currency_code(code: Str) -> Bool {
  code.size == 3 and code.bytes.all(byte => byte is 'A'..='Z')
}

pub fn parse_currency(text: Str) -> Currency? { Currency.of(text.upper_ascii()) }

fn is_digits(text: Str) -> Bool {
  not text.is_empty() and text.bytes.all(byte => byte.is_digit())
}

// Reads digits with an optional decimal point. An exponent is refused, because a spreadsheet that
// writes 1.23E+07 has dropped digits. So are extra places, because 1.500 may mean 1500.
pub fn parse_decimal<D: Decimal>(text: Str) -> D? {
  (whole, fraction) = text.cut('.')
  if not is_digits(whole) { return none }
  if fraction is some(digits) and (not is_digits(digits) or digits.size > D.places) { return none }
  D.read(text)
}

// Reads 12500, 12500.50 or 12,500.50. Commas have to group thousands, so 12,50 isn't read as 1250.
pub fn parse_amount(text: Str) -> Amount? {
  value = try parse_decimal<Money>(text.replace(",", ""))
  (whole, _) = text.cut('.')
  grouped = value.to_int(:down).with_commas()
  if text.count(",") > 0 and (whole != grouped or text.count(",") != grouped.count(",")) {
    return none
  }

  Amount.of(value)
}

pub fn show(amount: Money) -> Text { amount.text().with_commas() }
