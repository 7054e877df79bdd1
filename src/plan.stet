// What a run is to do: its devices, trade, dates and faults.
import time
import ./diary { Diary }
import ./network { Faults, Percent }
import ./scheme { Scheme }
import ./source { Contact, Source }

pub type Headcount = Int where it >= 0

pub data Plan {
  seed: Int = 0,
  devices: Headcount,  // Only a diary with no rows has none.
  source: Source,
  scheme: Scheme,
  start: time.Date,
  closing: time.Date,          // The day after the last day of trade.
  faults: Faults = Faults {},  // Its `repeats` is also the chance that a slip is entered twice.
  offline: Percent = 0,        // The share of days that a device spends out of touch.
  crashes: Percent = 0,        // The share of days on which a device crashes.
}

// A plan with no faults, for the diary's people and dates.
pub fn Plan.of_diary(take diary: Diary, scheme: Scheme, contact: Contact = :meetings) -> Plan {
  // With no rows there are no days of trade, and it doesn't matter when.
  start = diary.steps.first()?.date else time.Date { year: 1970, month: 1, day: 1 }
  closing = diary.steps.last()?.closing_day() else start
  Plan { devices: diary.people.size, source: :diary(diary, contact), scheme, start, closing }
}
