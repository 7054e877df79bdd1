// Real trade, as a diary tells it. Each row is checked against those above it as it's added.
//
// A device can't make these checks, since it may not have heard of the earlier rows. So the diary
// decides which slip a row means and which account that's in, and the devices take its word.
import time
import ./books { AccountId }
import ./documents { DeviceId, Kind, Serial, Slip }
import ./money { Amount, Paise }
import ./visit { Visit }

// What a row says of a slip. An order's subject is its shop, and a return's is its order's number.
pub data Details { kind: Kind, subject: Text, number: Text, price: Amount }

pub type Event = slip(Details) | meet(Text)
pub data Row { date: time.Date, person: Text, event: Event }

// A row, as the devices act on it.
pub data Step { date: time.Date, action: Action }
pub type Action = visit(Visit) | meet(person: DeviceId, other: DeviceId)

// The day on which the devices close, if no more steps come before they do.
pub fn Step.closing_day(self) -> time.Date {
  @date.plus_days(1) else panic("a diary refuses a date with no next day")
}

// A slip, as it was first entered.
pub data Entry { details: Details, visit: Visit }

// A year, even a leap one. A longer gap between two rows is likely to be a mistyped year.
const max_gap_days = 366

pub table Conflict | message: LogLine {
  earlier_date     | "its date is earlier than the row above"
  no_next_day      | "its date leaves no day to reconcile on"
  distant_date     | "its date is more than {max_gap_days} days after the row above"
  reused_number    | "its number was used before with another event, subject or amount"
  unknown_order    | "it's a return that names no earlier order"
  excess_return    | "it brings the order's returns above the order's amount"
  meeting_oneself  | "a person can't meet themselves"
}

pub type Diary {
  // In order of first mention. A name's position is its DeviceId or ShopId.
  pub readonly people: Set<Text> = Set(),
  pub readonly shops: Set<Text> = Set(),
  pub readonly steps: List<Step> = [],
  pub readonly entries: List<Entry> = [],  // A slip's position here is its serial's number.
  places: Map<Text, Size> = Map(),         // Each entry's position, by the diary's own number.
  returned: Map<Text, Paise> = Map(),      // By the order's number.
}
  // A number names one slip.
  claim every at, entry in @entries {
    @places.get(entry.details.number) == at and entry.visit.slip.serial.number == at
  }
  claim every number, at in @places { at < @entries.size and @entries[at].details.number == number }
  claim every entry in @entries { is_as_written(entry, @entries, @shops) }
  // Whoever enters a slip, and whenever, it's the same document in the same account.
  claim every step in @steps {
    if step.action is :visit(visit) {
      @entries.get(visit.slip.serial.number) is some(entry)
        and entry.visit.slip == visit.slip
        and entry.visit.account == visit.account
    }
  }
  // Dates never go back, and never leap as a mistyped year does.
  claim every at in 1..@steps.size {
    0 <= time.days_between(@steps[at - 1].date, @steps[at].date) <= 366
  }
  // An order's returns never come to more than the order.
  claim every entry in @entries {
    returns_against(@entries, entry.details.number) <= entry.details.price
  }
  claim every number: Text {
    (@returned.get(number) else 0) == returns_against(@entries, number)
  }

// The slip has its row's kind and amount. An order is in its shop's account for its own month, and
// a return is in its order's.
spec fn is_as_written(entry: Entry, entries: [Entry], shops: Set<Text>) -> Bool {
  Visit { account, slip, .. } = entry.visit
  slip.kind == entry.details.kind and slip.price == entry.details.price and match slip.kind {
    :order => shops.keys().get(account.shop) == entry.details.subject
      and account.month == slip.date.year_month()
    :goods_returned => any order in entries {
      order.details.kind is :order
        and order.details.number == entry.details.subject
        and order.visit.account == account
    }
  }
}

spec fn returns_against(entries: [Entry], number: Str) -> Int {
  entries.sum(
    entry => if entry.details.kind is :goods_returned and entry.details.subject == number {
      entry.details.price
    } else {
      0
    }
  )
}

// The slip is a repeat, a new order, or a new return that its order has room for.
spec fn fits(details: Details, entries: [Entry]) -> Bool {
  if any entry in entries { entry.details.number == details.number } {
    return any entry in entries { entry.details == details }
  }

  details.kind is :order or any order in entries {
    order.details.kind is :order
      and order.details.number == details.subject
      and returns_against(entries, details.subject) + details.price <= order.details.price
  }
}

spec fn Diary.has_room_for(self, row: Row) -> Bool {
  if @steps.last() is some(above) and time.days_between(above.date, row.date) is not 0..=366 {
    return false
  }

  row.date.plus_days(1) is not none and match row.event {
    :slip(details) => fits(details, @entries)
    :meet(other) => other != row.person
  }
}

pub fn Diary.new() -> Diary { Diary {} }

pub fn Diary.add(edit self, row: Row) {
  claim fails == not (old self).has_room_for(row)
  claim if fails { identical(self, old self) }

  // No earlier row changes, so a slip keeps its first date and month.
  claim (old @entries).is_prefix_of(@entries) and (old @steps).is_prefix_of(@steps)
  claim if succeeds { @steps.size == old @steps.size + 1 }

  // A row adds its own slip if that's new, and nothing else.
  claim every entry in @entries[old @entries.size..] {
    row.event == :slip(entry.details) and entry.visit.slip.date == row.date
  }

  claim if succeeds and row.event is :slip(details) {
    @steps.last()?.action is some(:visit(visit))
      and @entries[visit.slip.serial.number].details == details
  }

  if @conflict(row) is some(conflict) { fail conflict }

  person = enroll(edit @people, row.person)
  action: Action = match row.event {
    :slip(details) => :visit(Visit { ..@first_visit(details, person, row.date), person })
    :meet(other) => :meet(person, enroll(edit @people, other))
  }

  @steps.push(Step { date: row.date, action })
}

// How many rows entered a slip again.
pub fn Diary.repeats(self) -> Int {
  @steps.count(step => step.action is :visit(_)) - @entries.size
}

// A row can have several conflicts, and its message gives the first that's found. So the order of
// the checks, here and below, is one that a user sees.
fn Diary.conflict(self, row: Row) -> Conflict? {
  if @date_conflict(row.date) is some(conflict) { return conflict }

  match row.event {
    :slip(details) => @slip_conflict(details)
    :meet(other) => if other == row.person { :meeting_oneself } else { none }
  }
}

fn Diary.date_conflict(self, date: time.Date) -> Conflict? {
  if date.plus_days(1) is none { return :no_next_day }

  above = try @steps.last()
  gap = time.days_between(above.date, date)
  if gap < 0 { :earlier_date } else if gap > max_gap_days { :distant_date } else { none }
}

fn Diary.slip_conflict(self, details: Details) -> Conflict? {
  if @places.get(details.number) is some(at) {
    return if @entries[at].details == details { none } else { :reused_number }
  }

  if details.kind is :order { return none }

  order = @entries[@places.get(details.subject) else return :unknown_order].details
  if order.kind is not :order { return :unknown_order }

  left = order.price - (@returned.get(order.number) else 0)
  if details.price > left { :excess_return } else { none }
}

// The visit that first entered this slip, which is this one if the slip is new.
fn Diary.first_visit(edit self, details: Details, person: DeviceId, date: time.Date) -> Visit {
  proved require fits(details, @entries)

  if @places.get(details.number) is some(at) { return @entries[at].visit }

  account = match details.kind {
    :order => AccountId { shop: enroll(edit @shops, details.subject), month: date.year_month() }
    :goods_returned => {
      @returned.get_or_insert(details.subject, 0) += details.price
      @entries[@places[details.subject]].visit.account
    }
  }

  serial = Serial { device: person, number: @entries.size }
  slip = Slip { serial, date, kind: details.kind, price: details.price }
  visit = Visit { person, account, slip }
  @places[details.number] = @entries.size
  @entries.push(Entry { details, visit })
  visit
}

// Returns the name's position, after adding it if it's new.
fn enroll(edit names: Set<Text>, name: Str) -> Size {
  names.add(name)
  names.position(name) else panic("the name has been added")
}
