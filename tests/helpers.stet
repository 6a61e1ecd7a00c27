// Moments and calendars for the tests and the scripts in test/. It isn't a .tests file, since a
// script can't import one. So `stet test --thorough` damages the text that's passed in, as it does
// for any library, and each `require` says which text no test gives.

import time { Date }
import worktime {
  Calendar, HolidayList, HolidayRule, Hours, LocalMoment, Opening, Stretch, Weekday,
  monday_to_friday,
}

pub fn at(text: Str) -> LocalMoment {
  require LocalMoment.parse(text) is not none

  LocalMoment.parse(text) else panic("a mistyped moment")
}

pub fn on(text: Str) -> Date {
  require Date.parse(text) is not none

  Date.parse(text) else panic("a mistyped date")
}

pub fn stretch(start: Str, end: Str) -> Stretch {
  require LocalMoment.parse(start) is some(from)
    and LocalMoment.parse(end) is some(to)
    and from < to

  Stretch { start: at(start), end: at(end) }
}

pub fn during(start: LocalMoment, end: LocalMoment) -> Calendar {
  Calendar.open_during([Stretch { start, end }])
}

pub fn open_on(days: [Weekday], text: Str) -> Calendar {
  Calendar.weekly([Opening { days, hours: Hours.parse(text) }])
}

pub fn office() -> Calendar { open_on(monday_to_friday, "09:00-17:00") }

pub fn england() -> HolidayList { HolidayList(england_rules()) }

pub fn england_rules() -> List<HolidayRule> {
  [
    HolidayRule(:date(1, 1), :next_free_substitute),
    HolidayRule(:easter, moved_by: -2),
    HolidayRule(:easter, moved_by: 1),
    HolidayRule(:nth(1, :monday, 5)),
    HolidayRule(:last(:monday, 5)),
    HolidayRule(:last(:monday, 8)),
    HolidayRule(:date(12, 25), :next_free_substitute),
    HolidayRule(:date(12, 26), :next_free_substitute),
  ]
}
