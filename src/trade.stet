// Makes up the orders and returns that salespeople take on their routes.
import random
import time
import ./books { AccountId, ShopId }
import ./documents { DeviceId, Kind, Serial, Slip }
import ./money { Price }
import ./visit { Visit }

pub type Count = Int where it >= 1

// Goods that the shop has ordered, and can still send back.
type Stock { ordered: time.Date, value: Price }

const calls_per_day = 2
const visit_chance = 0.15
const return_chance = 0.25
const return_days = 14

pub type Trade {
  rng: random.Rng,
  slips_written: List<Size>,  // By each salesperson.
  stocks: List<List<Stock>>,  // Of each shop.
}

pub fn Trade.new(devices: Count, shops: Count, rng: random.Rng) -> Trade {
  Trade { rng, slips_written: List.filled(devices, 0), stocks: List.filled(shops, List<Stock>()) }
}

// Returns a day's visits. Any salesperson may visit any shop, and may take back goods that another
// one sold.
pub fn Trade.visits(edit self, today: time.Date) -> List<Visit> {
  var visits = List<Visit>()
  for shop in 0..@stocks.size {
    @stocks[shop].retain(stock => time.days_between(stock.ordered, today) <= return_days)
    for _ in 0..calls_per_day {
      if not @rng.chance(visit_chance) { continue }

      is_return = not @stocks[shop].is_empty() and @rng.chance(return_chance)
      visits.push(if is_return { @take_back(shop, today) } else { @sell(shop, today) })
    }
  }

  visits
}

fn Trade.sell(edit self, shop: ShopId, today: time.Date) -> Visit {
  price = @rng.between(2_000_00, 24_000_00)
  @stocks[shop].push(Stock { ordered: today, value: price })
  @write(AccountId { shop, month: today.year_month() }, :order, price, today)
}

// A return counts against the month of its order.
fn Trade.take_back(edit self, shop: ShopId, today: time.Date) -> Visit {
  at = @rng.below(@stocks[shop].size)
  stock = @stocks[shop].remove(at)
  price = @rng.between(1, stock.value)
  @write(AccountId { shop, month: stock.ordered.year_month() }, :goods_returned, price, today)
}

fn Trade.write(edit self, account: AccountId, kind: Kind, price: Price, today: time.Date) -> Visit {
  device: DeviceId = @rng.below(@slips_written.size)
  @slips_written[device] += 1
  serial = Serial { device, number: @slips_written[device] }
  Visit { person: device, account, slip: Slip { serial, date: today, kind, price } }
}
