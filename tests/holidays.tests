// Lists of holiday rules, and calendars that are closed by them, as a caller sees them.

import time { TimeOfDay }
import worktime { Calendar, HolidayList, HolidayRule, Hours, LocalMoment, SpecialDay, Weekday }
import ./helpers { at, during, england, england_rules, office, on }

fn listed(holidays: HolidayList, from: Str = "0000-01-01", to: Str = "9999-12-31") -> List<Text> {
  holidays.dates(on(from), on(to)).map(date => "{date}")
}

test "a listing includes both of its dates, and is in order with each date once" {
  // In 2027, Easter is on March 28.
  holidays =
    HolidayList([HolidayRule(:date(3, 28)), HolidayRule(:easter), HolidayRule(:date(1, 1))])
  expect listed(holidays, "2027-01-01", "2028-01-01") == ["2027-01-01", "2027-03-28", "2028-01-01"]
  expect listed(holidays, "2027-01-02", "2027-12-31") == ["2027-03-28"]
}

test "a period that's backwards lists nothing, and nor does a list with no rules" {
  expect listed(HolidayList([HolidayRule(:easter)]), "2030-01-01", "2027-01-01").is_empty()
  expect listed(HolidayList([])).is_empty()
}

test "a rule closes its date from midnight to midnight, in the first year and the last" {
  holidays = HolidayList([HolidayRule(:date(1, 1)), HolidayRule(:date(12, 31))])
  calendar = Calendar.always_open().with_holiday_rules(holidays)
  expect calendar.add(at("2027-12-30 23:00"), 2h) == at("2028-01-02 01:00")
  expect calendar.add(LocalMoment.earliest(), 1h) == at("0000-01-02 01:00")
  expect calendar.subtract(LocalMoment.latest(), 1h) == at("9999-12-30 23:00")
  expect calendar.add(at("9999-12-31 00:00"), 1h) fails :out_of_range
}

test "a calendar that's open only on a yearly holiday opens in no year outside 0 to 9999" {
  always = Calendar.always_open()
  calendar = always.difference(always.with_holiday_rules(HolidayList([HolidayRule(:date(12, 25))])))
  expect calendar.add(at("2027-12-26T00:00"), 1h) == at("2028-12-25T01:00")
  expect calendar.add(at("9999-12-26T00:00"), 1h) fails :never_opens_again
  expect calendar.subtract(at("0000-12-25T00:00"), 1h) fails :never_open_before
}

test "two desks with their own rules cover for each other" {
  one = office().with_holiday_rules(HolidayList([HolidayRule(:date(1, 5))]))
  another = office().with_holiday_rules(HolidayList([HolidayRule(:date(1, 6))]))
  expect one.union(another).add(at("2027-01-04 17:00"), 8h) == at("2027-01-05 17:00")
  expect one.intersection(another).add(at("2027-01-04 17:00"), 8h) == at("2027-01-07 17:00")
}

fn nearest(month: Int, day: Int) -> HolidayRule {
  HolidayRule(:date(month, day), :nearest_substitute)
}

fn next_free(month: Int, day: Int) -> HolidayRule {
  HolidayRule(:date(month, day), :next_free_substitute)
}

// The days of the month that are listed in a December.
fn december(holidays: HolidayList, year: Int) -> List<Int> {
  holidays.dates(on("{year}-12-01"), on("{year}-12-31")).map(date => Int(date.day))
}

test "England's rules give its bank holidays" {
  expect listed(england(), "2027-01-01", "2027-12-31")
    == [
      "01-01", "03-26", "03-29", "05-03", "05-31", "08-30", "12-25", "12-26", "12-27", "12-28",
    ].map(day => "2027-{day}")
}

test "a substitute doesn't depend on the rules' order, a repeat, or the period that's listed" {
  holidays = HolidayList(
    each(england_rules(), england_rules().reversed(), england_rules() + england_rules())
  )
  expect december(holidays, 2022) == [25, 26, 27]
  expect listed(holidays, "2022-12-27", "2022-12-27") == ["2022-12-27"]
}

test "a deadline steps over Christmas in any year" {
  desk = office().with_holiday_rules(england())
  expect desk.add(at("2028-12-22T15:30"), 8h) == at("2028-12-27T15:30")
  expect desk.add(at("9999-12-24T15:30"), 8h) == at("9999-12-29T15:30")
}

test "a calendar that's cut down to three years is closed before and after them" {
  years = during(at("2027-01-01T00:00"), at("2030-01-01T00:00"))
  cut = office().with_holiday_rules(england()).intersection(years)
  expect cut.add(at("2029-12-31T09:00"), 8h) == at("2029-12-31T17:00")
  expect cut.add(at("2029-12-31T09:00"), 8h + 1us) fails :never_opens_again
  expect cut.subtract(at("2027-01-04T10:00"), 1h) == at("2027-01-04T09:00")
  expect cut.subtract(at("2027-01-04T10:00"), 2h) fails :never_open_before
}

test "a substitute belongs to the year of its holiday" {
  once = HolidayRule(:date(1, 1), :nearest_substitute, first_year: 2028, last_year: 2028)
  expect listed(HolidayList([once])) == ["2027-12-31", "2028-01-01"]
  skipped = HolidayRule(:date(1, 1), :nearest_substitute, skipped_years: [2028])
  expect listed(HolidayList([skipped]), "2027-12-01", "2028-01-31").is_empty()
}

test "a list can have another weekend, or none" {
  rules = [next_free(12, 1), next_free(12, 2)]
  expect december(HolidayList(rules, weekend: [:friday, :saturday]), 2028) == [1, 2, 3, 4]
  expect december(HolidayList(rules, weekend: []), 2028) == [1, 2]
}

test "a weekend of all seven days is refused, but not one day that's named seven times" {
  expect HolidayList([], weekend: Weekday.all.reversed()) fails :seven_day_weekend
  saturdays = List.filled(7, Weekday.saturday)
  expect december(HolidayList([next_free(12, 25)], weekend: saturdays), 2027) == [25, 26]
}

// December 25, 2027 is a Saturday.

test "the nearest substitute is the later on a tie, even if that's already a holiday" {
  expect december(HolidayList([nearest(12, 25)], weekend: [:saturday]), 2027) == [25, 26]
  expect december(HolidayList([nearest(12, 25), HolidayRule(:date(12, 24))]), 2027) == [24, 25]
  all_but_wednesday = Weekday.all.filter(weekday => weekday != :wednesday)
  expect december(HolidayList([nearest(12, 25)], weekend: all_but_wednesday), 2027) == [22, 25]
  expect december(HolidayList([nearest(12, 26)], weekend: all_but_wednesday), 2027) == [26, 29]
}

test "next-free substitutes are placed after the nearest ones" {
  expect december(HolidayList([next_free(12, 25), nearest(12, 26)]), 2027) == [25, 26, 27, 28]
}

test "a date that several rules give gets one substitute of each kind" {
  also_christmas = HolidayRule(:date(12, 24), :next_free_substitute, moved_by: 1)
  rules = [next_free(12, 25), also_christmas, nearest(12, 25), HolidayRule(:date(12, 25))]
  expect december(HolidayList(rules), 2027) == [24, 25, 27]
}

test "substitutes go by the list alone, and not by the calendar" {
  holidays = HolidayList([next_free(12, 25)])
  desk = office().with_holidays([on("2027-12-27")]).with_holiday_rules(holidays)
  expect desk.add(at("2027-12-24 17:00"), 1h) == at("2027-12-28 10:00")
}

test "two lists can put their substitutes on the same day" {
  christmas = next_free(12, 25)
  boxing_day = next_free(12, 26)
  apart = office()
    .with_holiday_rules(HolidayList([christmas]))
    .with_holiday_rules(HolidayList([boxing_day]))
  together = office().with_holiday_rules(HolidayList([christmas, boxing_day]))
  expect apart.add(at("2027-12-24T16:00"), 2h) == at("2027-12-28T10:00")
  expect together.add(at("2027-12-24T16:00"), 2h) == at("2027-12-29T10:00")
}

test "next-free substitutes can queue for years" {
  rules = List.filled_by(366, days => {
    HolidayRule(:date(1, 1), :next_free_substitute, days, first_year: 2028, last_year: 2028)
  })

  // 2028 has 314 days that aren't Mondays, and each takes one of the Mondays that follow it.
  holidays = HolidayList(rules, weekend: Weekday.all.filter(weekday => weekday != :monday))
  expect listed(holidays).size == 366 + 314
  expect listed(holidays, "2034-12-20") == ["2034-12-25", "2035-01-01"]
}

// The year 0 begins on a Saturday, and 9999 ends on a Friday.

test "a substitute outside the years 0 to 9999 is dropped, and no other day takes its place" {
  expect listed(HolidayList([nearest(1, 1)]), to: "0000-12-01") == ["0000-01-01"]
  rule = each(nearest(12, 31), next_free(12, 31))
  expect december(HolidayList([rule], weekend: [:friday]), 9999) == [31]
}

test "a holiday that's moved outside the years 0 to 9999 gets no substitute inside them" {
  after = HolidayRule(:date(12, 31), :nearest_substitute, moved_by: 1, first_year: 9999)
  expect listed(HolidayList([after])).is_empty()
  before = HolidayRule(:date(1, 1), :next_free_substitute, moved_by: -1, last_year: 0)
  expect listed(HolidayList([before], weekend: [:friday])).is_empty()
}

fn half_day(month: Int, day: Int, from: Str) -> HolidayRule {
  HolidayRule(
    :date(month, day),
    :half_day_from(TimeOfDay.parse(from) else panic("a mistyped time")),
  )
}

fn desk_with_christmas_eve() -> Calendar {
  office().with_holiday_rules(HolidayList(england_rules() + [half_day(12, 24, "13:00")]))
}

test "a half day closes from its time, and opens nothing" {
  desk = desk_with_christmas_eve()
  deadline = desk.deadline(at("2027-12-24T09:00"), 8h)
  expect deadline.due == at("2027-12-29T13:00")
  expect deadline.stretches.map(stretch => "{stretch}")
    == ["2027-12-24T09:00 to 2027-12-24T13:00", "2027-12-29T09:00 to 2027-12-29T13:00"]
  expect not desk.is_open(at("2028-12-24T10:00"))
}

test "a later special day opens a substitute" {
  special = SpecialDay { date: on("2027-12-28"), hours: [Hours.parse("10:00-14:00")] }
  expect desk_with_christmas_eve().with_special_days([special]).add(at("2027-12-24T09:00"), 8h)
    == at("2027-12-28T14:00")
}

test "a half day ends at midnight, even the last one, and the earlier of two counts" {
  holidays = HolidayList([half_day(12, 31, "15:00"), half_day(12, 31, "13:00:00.001")])
  calendar = Calendar.always_open().with_holiday_rules(holidays)
  expect calendar.add(at("2027-12-31 13:00"), 2ms) == at("2028-01-01 00:00:00.001")
  expect calendar.add(at("9999-12-31 13:00"), 1ms) == at("9999-12-31 13:00:00.001")
  expect calendar.add(at("9999-12-31 13:00"), 2ms) fails :out_of_range
}

test "a half day isn't listed and is free for a substitute, even if it starts at midnight" {
  from = each("00:00", "13:00")
  expect listed(HolidayList([half_day(12, 27, from)])).is_empty()
  holidays = HolidayList([half_day(12, 27, from), next_free(12, 25)])
  expect december(holidays, 2027) == [25, 27]
  expect not office().with_holiday_rules(holidays).is_open(at("2027-12-27 09:00"))
}
