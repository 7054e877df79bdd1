// Amounts of money, which are always whole paise.

pub type Paise = Int

// Reads digits, which may go on with a point and one or two more. For rupees, that gives paise.
// Decimal.read would also take 1e3, and 1.500, which in some spreadsheets means 1,500.
pub fn parse_hundredths(text: Str) -> Int? {
  (whole, fraction) = text.cut('.')
  decimals = fraction else "00"
  if whole.is_empty() or decimals.size is not 1..=2 { return none }

  "{whole}{decimals.pad_end(2, '0')}".parse_digits(10)
}

// Writes rupees with Indian grouping, as in 12,34,567.89.
pub fn rupees(amount: Paise) -> Text {
  size = i128(amount).abs()
  digits = "{size / 100}"
  var text = if amount < 0 { "-" } else { "" }
  for at, digit in digits.bytes {
    left = digits.size - at
    if at > 0 and left >= 3 and left % 2 == 1 { text.push(',') }
    text.push(digit)
  }

  "{text}.{Int(size % 100).zero_pad(2)}"
}

expect rupees(0) == "0.00"
expect rupees(-5) == "-0.05"
expect rupees(999_99) == "999.99"
expect rupees(1_000_00) == "1,000.00"
expect rupees(-25_000_50) == "-25,000.50"
expect rupees(1_00_000_00) == "1,00,000.00"
expect rupees(12_34_56_789_01) == "12,34,56,789.01"

test "only punctuation is added to the paise" (amount: Paise) {
  expect rupees(amount).replace(",", "").replace(".", "").to_int() == amount
}
