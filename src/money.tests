import ./samples { two_decimals }

test "an amount can be written with two decimals, and without the zeros that end them" (
  amount: Amount,
) {
  text = two_decimals(amount)
  expect parse_amount(text) == amount
  expect parse_amount(text.trim_suffix("0")) == amount
  expect parse_amount(text.trim_suffix(".00")) == amount
}

expect parse_amount("0.01") == 1
expect parse_amount("1000000000.00") == 100_000_000_000
expect parse_amount(each("0", "0.00", "-5", "1000000000.01", "99999999999999999999")) is none
expect parse_amount(each("1.500", "0.001", ".5", "5.", "+5", "1e3", "1.2.", "1 0", "₹5")) is none

expect rupees(0) == "0.00"
expect rupees(-5) == "-0.05"
expect rupees(999_99) == "999.99"
expect rupees(1_000_00) == "1,000.00"
expect rupees(-25_000_50) == "-25,000.50"
expect rupees(1_00_000_00) == "1,00,000.00"
expect rupees(12_34_56_789_01) == "12,34,56,789.01"

test "only punctuation is added to the paise" (amount: Paise) {
  expect rupees(amount).replace(",", "").replace(".", "").to_int() == amount
}
