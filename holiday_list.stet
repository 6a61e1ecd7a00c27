// The days off that a list of holiday rules gives, in all of the years 0 to 9999.

import time { Date, DayNumber }
import ./holiday_rule { HolidayRule }

// Every year is worked out once, when the list is made, so no answer depends on what's asked for.
pub type HolidayList { days_off: List<DayNumber> }

// The rules may come in any order, and be repeated.
pub fn HolidayList.new(rules: [HolidayRule]) -> HolidayList {
  HolidayList { days_off: days_of(rules) }
}

// Lists the holidays from one date to another, both included, in order and each once.
pub fn HolidayList.dates(self, from: Date, to: Date) -> List<Date> {
  start = @days_off.partition_point(day => day < from.day_number())
  end = @days_off.partition_point(day => day <= to.day_number())
  if end < start { return [] }
  @days_off[start..end].map(day => Date.from_day_number(day))
}

fn days_of(rules: [HolidayRule]) -> List<DayNumber> {
  in_order(rules.flat_map(rule => rule.days()))
}

// Sorts the days, and keeps each once.
fn in_order(take days: List<DayNumber>) -> List<DayNumber> {
  days.sort()
  days.dedup()
  days
}
