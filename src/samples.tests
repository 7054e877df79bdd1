// Short ways for tests to write dates, slips and records.
import time
import ./books { AccountId, Record, ShopId }
import ./documents { DeviceId, Price, Serial, Slip }

// A day in April 2026.
pub fn day(number: Int) -> time.Date {
  time.Date.of(2026, 4, number) else panic("April has 30 days")
}

pub fn serial(device: DeviceId, number: Size) -> Serial { Serial { device, number } }

pub fn order(device: DeviceId, number: Size, price: Price) -> Slip {
  Slip { serial: serial(device, number), date: day(1), kind: :order, price }
}

pub fn returned(device: DeviceId, number: Size, price: Price) -> Slip {
  Slip { serial: serial(device, number), date: day(1), kind: :goods_returned, price }
}

pub fn april(shop: ShopId) -> AccountId { AccountId { shop, month: day(1).year_month() } }

pub fn slip_record(account: AccountId, slip: Slip) -> Record {
  Record { account, document: :slip(slip) }
}
