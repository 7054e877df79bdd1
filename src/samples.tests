// Short ways for tests to write dates, amounts, slips, records, accounts, schemes, plans and
// diaries.
import time
import ./account { Account }
import ./books { AccountId, Record, ShopId }
import ./diary { Details, Diary, Row }
import ./documents { DeviceId, Serial, Slip }
import ./model { may_follow, standard_slabs }
import ./money { Amount, Price }
import ./plan { Plan }
import ./scheme { Rate, Scheme, Slab }
import ./trade { Count }

// A day in April 2026.
pub fn day(number: Int) -> time.Date {
  time.Date.of(2026, 4, number) else panic("April has 30 days")
}

// Writes paise as rupees, or a rate as a percent, the way that a diary or an option has them.
pub fn two_decimals(hundredths: Int) -> Text {
  "{hundredths / 100}.{(hundredths % 100).zero_pad(2)}"
}

pub fn serial(device: DeviceId, number: Size) -> Serial { Serial { device, number } }

pub fn order(device: DeviceId, number: Size, price: Price) -> Slip {
  Slip { serial: serial(device, number), date: day(1), kind: :order, price }
}

pub fn returned(device: DeviceId, number: Size, price: Price) -> Slip {
  Slip { serial: serial(device, number), date: day(1), kind: :goods_returned, price }
}

pub fn april(shop: ShopId) -> AccountId { AccountId { shop, month: day(1).year_month() } }

pub fn slip_record(account: AccountId, slip: Slip) -> Record {
  Record { account, document: :slip(slip) }
}

pub fn merge(edit account: Account, other: Account) {
  for _, document in other.documents { _ = account.add(document) }
}

// A threshold of up to 1,50,000 rupees, in steps that tests' purchases can land on.
pub type Rung = Int where 0 <= it <= 12

// Makes valid slabs of any generated values, by pairing the thresholds and the rates in order.
pub fn rising_slabs(drawn: [(Rung, Rate)]) -> List<Slab> {
  rungs = Set.of(drawn.map(pair => pair.0)).keys().sorted()
  rates = Set.of(drawn.map(pair => pair.1)).keys().sorted()
  List.filled_by(min(rungs.size, rates.size), at => Slab {
    from: rungs[at] * 12_500_00,
    rate: rates[at],
  })
}

pub fn scheme_of(slabs: [Slab]) -> Scheme { Scheme.of(slabs) else panic("the slabs must rise") }

// From one that holds nothing back to one that holds back all, through some that notes land on.
pub table Minimum | price: Price {
  paisa           | 1
  small           | 125_00
  medium          | 250_00
  large           | 1_000_00
  greatest        | 100_00_00_000_00
}

pub fn holding_back(min_note: Price, slabs: [Slab] = standard_slabs) -> Scheme {
  var scheme = scheme_of(slabs)
  scheme.min_note = min_note
  scheme
}

// Five weeks of made-up trade, with no faults.
pub fn calm(seed: Int, devices: Count) -> Plan {
  Plan {
    seed,
    devices,
    source: :made_up(2),
    scheme: Scheme.standard(),
    start: day(10),
    closing: time.Date { year: 2026, month: 5, day: 15 },
  }
}

pub fn sale(date: time.Date, person: Str, shop: Str, number: Str, price: Amount) -> Row {
  Row { date, person, event: :slip(Details { kind: :order, subject: shop, number, price }) }
}

pub fn return_row(date: time.Date, person: Str, against: Str, number: Str, price: Amount) -> Row {
  details = Details { kind: :goods_returned, subject: against, number, price }
  Row { date, person, event: :slip(details) }
}

pub fn meeting(date: time.Date, person: Str, other: Str) -> Row {
  Row { date, person, event: :meet(other) }
}

pub fn diary_of(rows: [Row]) -> Diary {
  var diary = Diary.new()
  for row in rows { diary.add(row) }
  diary
}

pub const header = "date,person,event,subject,number,rupees"

// Few names and amounts, so that generated rows often repeat, clash and land on thresholds.
pub type Pick = Int where 0 <= it <= 3

pub table Wait | days: Int {
  same_day     | 0
  next_day     | 1
  weeks        | 20
  day_before   | -1
  too_long     | 367
}

pub type Doing =
  | sell(shop: Bool, number: Pick, Pick)
  | sell_anew(shop: Bool, Pick)
  | take_back(order: u8, number: u8, Pick)
  | repeat(u8)
  | meet(Pick)

pub data Jotting { wait: Wait, person: Pick, doing: Doing }

// The row that a jotting comes to, below these. It may well be a bad one.
pub fn Jotting.row(self, above: [Row]) -> Row {
  date = (above.last()?.date else day(25)).plus_days(@wait.days) else panic("it's 2026 or so")
  person = "P{@person}"
  prices = [1, 12_500_00, 25_000_00, 74_999_99]
  match @doing {
    :sell(shop, number, price) =>
      sale(date, person, if shop { "Shop A" } else { "Shop B" }, "S{number}", prices[price])
    :sell_anew(shop, price) =>
      sale(date, person, if shop { "Shop A" } else { "Shop B" }, "T{above.size}", prices[price])
    :take_back(order, number, price) =>
      return_row(date, person, "S{order % 4}", "S{number % 12}", prices[price])
    :repeat(which) if not above.is_empty() => Row { ..above[Int(which) % above.size], date, person }
    :repeat(_) => sale(date, person, "Shop A", "S0", 50_000_00)
    :meet(other) => meeting(date, person, "P{other}")
  }
}

// The rows that these jottings come to, without the bad ones.
pub fn good_rows(pages: [List<Jotting>]) -> List<Row> {
  var rows = List<Row>()
  for jotting in pages.flat_map(page => page) {
    row = jotting.row(rows)
    if may_follow(rows, row) { rows.push(row) }
  }

  rows
}
