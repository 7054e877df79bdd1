// Amounts of money, which are always whole paise.

pub type Paise = Int
pub type Price = Paise where it >= 1

// What a user can write as rupees, in a diary or after --min-note.
pub type Amount = Price where it <= 100_00_00_000_00  // 100 crore.

pub fn parse_amount(text: Str) -> Amount? { Amount.of(try parse_hundredths(text)) }

// Reads digits, which may go on with a point and one or two more. For rupees, that gives paise.
// Decimal.read would also take 1e3, and 1.500, which in some spreadsheets means 1,500.
pub fn parse_hundredths(text: Str) -> Int? {
  (whole, fraction) = text.cut('.')
  decimals = fraction else "00"
  if whole.is_empty() or decimals.size is not 1..=2 { return none }

  "{whole}{decimals.pad_end(2, '0')}".parse_digits(10)
}

// Writes rupees with Indian grouping, as in 12,34,567.89.
pub fn rupees(amount: Paise) -> Text {
  size = i128(amount).abs()
  digits = "{size / 100}"
  var text = if amount < 0 { "-" } else { "" }
  for at, digit in digits.bytes {
    left = digits.size - at
    if at > 0 and left >= 3 and left % 2 == 1 { text.push(',') }
    text.push(digit)
  }

  "{text}.{Int(size % 100).zero_pad(2)}"
}
