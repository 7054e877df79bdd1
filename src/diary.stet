// Real trade, as a diary tells it. Each row is checked against those above it as it's added.
//
// A device can't make these checks, since it may not have heard of the earlier rows. So the diary
// decides which slip a row means and which account that's in, and the devices take its word.
import time
import ./books { AccountId }
import ./documents { DeviceId, Kind, Price, Serial, Slip }
import ./money { Paise }
import ./trade { Visit }

pub type Amount = Price where it <= 100_00_00_000_00  // 100 crore.

// What a row says of a slip. An order's subject is its shop, and a return's is its order's number.
pub data Details { kind: Kind, subject: Text, number: Text, price: Amount }

pub type Event = slip(Details) | meet(Text)
pub data Row { date: time.Date, person: Text, event: Event }

// A row, as the devices act on it.
pub data Step { date: time.Date, action: Action }
pub type Action = visit(Visit) | meet(person: DeviceId, other: DeviceId)

// A slip, as it was first entered.
pub data Entry { details: Details, visit: Visit }

pub table Conflict | message: LogLine {
  earlier_date     | "its date is earlier than the row above"
  no_next_day      | "its date leaves no day to reconcile on"
  reused_number    | "its number was used before with another event, subject or amount"
  unknown_order    | "it's a return that names no earlier order"
  excess_return    | "it brings the order's returns above the order's amount"
  meeting_oneself  | "a person can't meet themselves"
}

pub type Diary {
  // In order of first mention. A name's position is its DeviceId or ShopId.
  pub readonly people: Set<Text> = Set(),
  pub readonly shops: Set<Text> = Set(),
  pub readonly steps: List<Step> = [],
  pub readonly entries: List<Entry> = [],  // A slip's position here is its serial's number.
  places: Map<Text, Size> = Map(),         // Each entry's position, by the diary's own number.
  returned: Map<Text, Paise> = Map(),      // By the order's number.
}

pub fn Diary.new() -> Diary { Diary {} }

pub fn Diary.add(edit self, row: Row) {
  if @conflict(row) is some(conflict) { fail conflict }

  person = enroll(edit @people, row.person)
  action: Action = match row.event {
    :slip(details) => :visit(Visit { ..@first_visit(details, person, row.date), person })
    :meet(other) => :meet(person, enroll(edit @people, other))
  }

  @steps.push(Step { date: row.date, action })
}

// How many rows entered a slip again.
pub fn Diary.repeats(self) -> Int {
  @steps.count(step => step.action is :visit(_)) - @entries.size
}

fn Diary.conflict(self, row: Row) -> Conflict? {
  if @steps.last() is some(above) and row.date < above.date { return :earlier_date }
  if row.date.plus_days(1) is none { return :no_next_day }

  match row.event {
    :slip(details) => @slip_conflict(details)
    :meet(other) => if other == row.person { :meeting_oneself } else { none }
  }
}

fn Diary.slip_conflict(self, details: Details) -> Conflict? {
  if @places.get(details.number) is some(at) {
    return if @entries[at].details == details { none } else { :reused_number }
  }

  if details.kind is :order { return none }

  order = @entries[@places.get(details.subject) else return :unknown_order].details
  if order.kind is not :order { return :unknown_order }

  left = order.price - (@returned.get(order.number) else 0)
  if details.price > left { :excess_return } else { none }
}

// The visit that first entered this slip, which is this one if the slip is new.
fn Diary.first_visit(edit self, details: Details, person: DeviceId, date: time.Date) -> Visit {
  if @places.get(details.number) is some(at) { return @entries[at].visit }

  account = match details.kind {
    :order => AccountId { shop: enroll(edit @shops, details.subject), month: date.year_month() }
    :goods_returned => {
      @returned.get_or_insert(details.subject, 0) += details.price
      @entries[@places[details.subject]].visit.account
    }
  }

  serial = Serial { device: person, number: @entries.size }
  slip = Slip { serial, date, kind: details.kind, price: details.price }
  visit = Visit { person, account, slip }
  @places[details.number] = @entries.size
  @entries.push(Entry { details, visit })
  visit
}

// Returns the name's position, after adding it if it's new.
fn enroll(edit names: Set<Text>, name: Str) -> Size {
  names.add(name)
  names.position(name) else panic("the name has been added")
}
