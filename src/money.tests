test "amounts are read with or without thousands separators" {
  expect parse_amount("12500") == 12_500
  expect parse_amount("12,500.5") == 12_500.50
  expect parse_amount("1,234,567.89") == 1_234_567.89
}

test "an amount that could be misread is refused" {
  text =
    each("", "12,50", "1.500", "1.500,00", "1,500.0,0", "-5", "1.2E+07", "$5", "1 500", "0,500")
  expect parse_amount(text) fails :malformed
}

test "an amount too large to hold is refused" {
  expect parse_amount("92233720368547758.08") fails :too_large("92233720368547758.07")
}

test "what's shown reads back" (amount: Amount) { expect parse_amount(show(amount)) == amount }

test "a currency is three letters, in either case" {
  expect parse_currency("gbp") == "GBP"
  expect parse_currency(each("", "£", "US", "US$", "EURO")) is none
}
