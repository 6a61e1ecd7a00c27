// Lists of holiday rules, and calendars that are closed by them, as a caller sees them.

import time { Date }
import worktime {
  Calendar, HolidayList, HolidayRule, Hours, LocalMoment, Opening, monday_to_friday,
}

fn on(text: Str) -> Date { Date.parse(text) else panic("a mistyped date") }

fn at(text: Str) -> LocalMoment { LocalMoment.parse(text) else panic("a mistyped moment") }

fn office() -> Calendar {
  Calendar.weekly([Opening { days: monday_to_friday, hours: Hours.parse("09:00-17:00") }])
}

fn listed(holidays: HolidayList, from: Str = "0000-01-01", to: Str = "9999-12-31") -> List<Text> {
  holidays.dates(on(from), on(to)).map(date => "{date}")
}

test "a listing includes both of its dates, and is in order with each date once" {
  // In 2027, Easter is on March 28.
  holidays =
    HolidayList([HolidayRule(:date(3, 28)), HolidayRule(:easter), HolidayRule(:date(1, 1))])
  expect listed(holidays, "2027-01-01", "2028-01-01") == ["2027-01-01", "2027-03-28", "2028-01-01"]
  expect listed(holidays, "2027-01-02", "2027-12-31") == ["2027-03-28"]
}

test "a period that's backwards lists nothing, and nor does a list with no rules" {
  expect listed(HolidayList([HolidayRule(:easter)]), "2030-01-01", "2027-01-01").is_empty()
  expect listed(HolidayList([])).is_empty()
}

test "a rule closes its date from midnight to midnight, in the first year and the last" {
  holidays = HolidayList([HolidayRule(:date(1, 1)), HolidayRule(:date(12, 31))])
  calendar = Calendar.always_open().with_holiday_rules(holidays)
  expect calendar.add(at("2027-12-30 23:00"), 2h) == at("2028-01-02 01:00")
  expect calendar.add(LocalMoment.earliest(), 1h) == at("0000-01-02 01:00")
  expect calendar.subtract(LocalMoment.latest(), 1h) == at("9999-12-30 23:00")
  expect calendar.add(at("9999-12-31 00:00"), 1h) fails :out_of_range
}

test "a calendar that's open only on a yearly holiday opens in no year outside 0 to 9999" {
  always = Calendar.always_open()
  calendar = always.difference(always.with_holiday_rules(HolidayList([HolidayRule(:date(12, 25))])))
  expect calendar.add(at("2027-12-26T00:00"), 1h) == at("2028-12-25T01:00")
  expect calendar.add(at("9999-12-26T00:00"), 1h) fails :never_opens_again
  expect calendar.subtract(at("0000-12-25T00:00"), 1h) fails :never_open_before
}

test "two desks with their own rules cover for each other" {
  one = office().with_holiday_rules(HolidayList([HolidayRule(:date(1, 5))]))
  another = office().with_holiday_rules(HolidayList([HolidayRule(:date(1, 6))]))
  expect one.union(another).add(at("2027-01-04 17:00"), 8h) == at("2027-01-05 17:00")
  expect one.intersection(another).add(at("2027-01-04 17:00"), 8h) == at("2027-01-07 17:00")
}
