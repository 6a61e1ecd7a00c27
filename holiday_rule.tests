// What a rule gives from the start of one year to the end of another.
fn given(rule: HolidayRule, first_year: Int = 0, last_year: Int = 9999) -> List<Text> {
  dates = rule.days().map(day => Date.from_day_number(day))
  dates.filter(date => first_year <= date.year <= last_year).map(date => "{date}")
}

test "Easter is by the Gregorian reckoning, however early or late" {
  (year, date) =
    each((2038, "2038-04-25"), (2049, "2049-04-18"), (2285, "2285-03-22"), (9999, "9999-03-28"))
  expect given(HolidayRule(:easter), year, year) == [date]
}

test "a weekday is counted from the start of its month, or is the last in it" {
  expect given(HolidayRule(:nth(1, :monday, 3)), 2027, 2028) == ["2027-03-01", "2028-03-06"]
  expect given(HolidayRule(:last(:monday, 5)), 2026, 2027) == ["2026-05-25", "2027-05-31"]
  expect given(HolidayRule(:last(:tuesday, 2)), 2027, 2028) == ["2027-02-23", "2028-02-29"]
  expect given(HolidayRule(:nth(4, :thursday, 11), moved_by: 1), 2030, 2030) == ["2030-11-29"]
}

test "a year without the day gives no holiday, even if it would be moved" {
  expect given(HolidayRule(:date(2, 29)), 2096, 2104) == ["2096-02-29", "2104-02-29"]
  expect given(HolidayRule(:date(2, 29), moved_by: -1), 2027, 2029) == ["2028-02-28"]
  expect given(HolidayRule(:nth(5, :monday, 3)), 2027, 2030) == ["2027-03-29"]
}

test "the years go by the day that's named, before it's moved" {
  rule = HolidayRule(:date(12, 31), moved_by: 1, first_year: 2027, last_year: 2029, skipped_years: [
    2028,
  ])
  expect given(rule) == ["2028-01-01", "2030-01-01"]
}

test "a move can cross a whole year, either way" {
  expect given(HolidayRule(:date(12, 31), moved_by: 366, first_year: 2026, last_year: 2026))
    == ["2028-01-01"]
  expect given(HolidayRule(:date(1, 1), moved_by: -366, first_year: 2028, last_year: 2028))
    == ["2026-12-31"]
}

test "nothing moves into the years 0 to 9999 from outside, and what moves out is dropped" {
  later = HolidayRule(:date(12, 31), moved_by: 1)
  expect given(later, 0, 0).is_empty() and given(later, 9999, 9999) == ["9999-01-01"]
  earlier = HolidayRule(:date(1, 1), moved_by: -1)
  expect given(earlier, 0, 0) == ["0000-12-31"] and given(earlier, 9999, 9999).is_empty()
}

test "a rule may give no date, and skip a year that it doesn't have" {
  expect given(HolidayRule(:date(2, 29), first_year: 2027, last_year: 2027)).is_empty()
  expect given(HolidayRule(:date(1, 1), last_year: 0, skipped_years: [9999])) == ["0000-01-01"]
}

test "a day that no year has is refused" {
  (month, day) = each((2, 30), (4, 31), (1, 32), (1, 0), (1, Int.min_value()))
  expect HolidayRule(:date(month, day)) fails :no_such_day(month, day)
}

test "a month or a count out of range is refused" {
  month = each(0, 13, Int.max_value())
  expect HolidayRule(:date(month, 1)) fails :month_out_of_range(month)
  expect HolidayRule(:nth(1, :monday, month)) fails :month_out_of_range(month)
  expect HolidayRule(:last(:monday, month)) fails :month_out_of_range(month)
  count = each(-1, 0, 6, Int.max_value())
  expect HolidayRule(:nth(count, :monday, 1)) fails :count_out_of_range(count)
}

test "a move out of range is refused" {
  days = each(-367, 367, Int.min_value())
  expect HolidayRule(:easter, moved_by: days) fails :move_out_of_range(days)
}

test "years out of range or out of order are refused" {
  year = each(-1, 10_000)
  expect HolidayRule(:easter, first_year: year) fails :year_out_of_range(year)
  expect HolidayRule(:easter, last_year: year) fails :year_out_of_range(year)
  expect HolidayRule(:easter, skipped_years: [2027, year]) fails :year_out_of_range(year)
  expect HolidayRule(:easter, first_year: 2030, last_year: 2029) fails :first_year_after_last(
    2030,
    2029,
  )
}

test "each mistake says its own reason" {
  expect "{InvalidHolidays.no_such_day(2, 30)}" == "no year has a day 30 in month 2"
  expect "{InvalidHolidays.month_out_of_range(13)}" == "a month must be from 1 to 12, and not 13"
  expect "{InvalidHolidays.count_out_of_range(6)}"
    == "a weekday's count must be from 1 to 5, and not 6"
  expect "{InvalidHolidays.move_out_of_range(367)}"
    == "a move must be from -366 to 366 days, and not 367"
  expect "{InvalidHolidays.year_out_of_range(-1)}" == "a year must be from 0 to 9999, and not -1"
  expect "{InvalidHolidays.first_year_after_last(2030, 2029)}"
    == "the first year, 2030, is after the last, 2029"
  expect "{InvalidHolidays.seven_day_weekend}" == "a weekend can't be all seven days"
}
