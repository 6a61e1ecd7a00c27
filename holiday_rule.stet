// A holiday that comes back every year, and the days on which it falls.

import time { Date, DayNumber, Month, TimeOfDay, Year }
import ./hours { Weekday }

// The day that a rule names in each year. Months go from 1 to 12.
pub type YearlyDay =
  | date(month: Int, day: Int)
  | nth(count: Int, weekday: Weekday, month: Int)  // The first to the fifth.
  | last(weekday: Weekday, month: Int)
  | easter  // Easter Sunday, by the Gregorian reckoning.

// How a holiday is kept. One on a weekend day stays closed, whether or not it gets a substitute.
pub type Observance =
  | no_substitute
  | nearest_substitute        // The closest day that isn't a weekend day, or the later of two.
  | next_free_substitute      // The first later day that the list doesn't already have off.
  | half_day_from(TimeOfDay)  // Closed only from then until midnight, and never substituted.

type Move = Int where -366 <= it <= 366

pub type HolidayRule {
  day: YearlyDay,
  internal readonly observance: Observance,
  moved_by: Move,
  first_year: Year,
  last_year: Year,
  skipped_years: Set<Int>,
}
  claim @day.is_valid()

pub type InvalidHolidays =
  | no_such_day(month: Int, day: Int)
  | month_out_of_range(Int)
  | count_out_of_range(Int)
  | move_out_of_range(Int)
  | year_out_of_range(Int)
  | first_year_after_last(first: Int, last: Int)
  | seven_day_weekend

pub InvalidHolidays is Shown {
  fn text(self) -> Text {
    match self {
      :no_such_day(month, day) => "no year has a day {day} in month {month}"
      :month_out_of_range(month) => "a month must be from 1 to 12, and not {month}"
      :count_out_of_range(count) => "a weekday's count must be from 1 to 5, and not {count}"
      :move_out_of_range(days) => "a move must be from -366 to 366 days, and not {days}"
      :year_out_of_range(year) => "a year must be from 0 to 9999, and not {year}"
      :first_year_after_last(first, last) => "the first year, {first}, is after the last, {last}"
      :seven_day_weekend => "a weekend can't be all seven days"
    }
  }
}

// Whether some year has this day.
pub spec fn YearlyDay.is_valid(self) -> Bool {
  match self {
    :date(2, day) => 1 <= day <= 29
    :date(4 | 6 | 9 | 11, day) => 1 <= day <= 30
    :date(month, day) => 1 <= month <= 12 and 1 <= day <= 31
    :nth(count, _, month) => 1 <= count <= 5 and 1 <= month <= 12
    :last(_, month) => 1 <= month <= 12
    :easter => true
  }
}

// What each kind of day means in the claims, which take `easter_sunday`'s word for Easter.
pub spec fn YearlyDay.names(self, date: Date) -> Bool {
  match self {
    :date(month, day) => date.month == month and date.day == day
    :nth(count, weekday, month) =>
      date.month == month and date.weekday() == Int(weekday) + 1 and (date.day + 6) / 7 == count
    :last(weekday, month) => date.month == month
      and date.weekday() == Int(weekday) + 1
      and Date.of(date.year, month, date.day + 7) is none
    :easter => easter_sunday(date.year) == date
  }
}

pub spec fn HolidayRule.falls_on(self, day: DayNumber) -> Bool {
  opaque

  DayNumber.of(day - @moved_by) is some(named) and @holds_for(Date.from_day_number(named))
}

spec fn HolidayRule.holds_for(self, named: Date) -> Bool {
  @day.names(named)
    and @first_year <= named.year <= @last_year
    and not @skipped_years.has(named.year)
}

// The years go by the day that's named, before it's moved, and include the first and the last.
// The numbers are plain Ints so that a wrong one is refused, where a ranged type would panic.
pub fn HolidayRule.new(
  day: YearlyDay,
  observance: Observance = :no_substitute,
  moved_by: Int = 0,
  first_year: Int = 0,
  last_year: Int = 9999,
  skipped_years: [Int] = [],
) -> HolidayRule fails InvalidHolidays {
  claim succeeds
    == (day.is_valid()
      and -366 <= moved_by <= 366
      and 0 <= first_year <= last_year <= 9999
      and every year in skipped_years { 0 <= year <= 9999 })
  claim if succeeds { result.observance == observance }
  claim if succeeds {
    every date: Date {
      result.falls_on(date.day_number())
        == (date.plus_days(-moved_by) is some(named)
          and day.names(named)
          and first_year <= named.year <= last_year
          and not skipped_years.has(named.year))
    }
  }

  if day.mistake() is some(mistake) { fail mistake }
  days = Move.of(moved_by) else fail :move_out_of_range(moved_by)
  first = Year.of(first_year) else fail :year_out_of_range(first_year)
  last = Year.of(last_year) else fail :year_out_of_range(last_year)
  if first > last { fail :first_year_after_last(first, last) }
  for year in skipped_years {
    if Year.of(year) is none { fail :year_out_of_range(year) }
  }

  HolidayRule {
    day,
    observance,
    moved_by: days,
    first_year: first,
    last_year: last,
    skipped_years: Set.of(skipped_years),
  }
}

// Lists every day on which the rule falls in the years 0 to 9999.
internal fn HolidayRule.days(self) -> List<DayNumber> {
  claim every day: DayNumber { result.has(day) == @falls_on(day) }

  var days = List<DayNumber>()
  for year in @first_year..@last_year + 1 {
    invariant every day: DayNumber { days.has(day) == (@falls_on(day) and @year_of(day) < year) }

    if @day_for(year) is some(day) { days.push(day) }
  }

  days
}

// The year of the day that was named, if the rule falls on `day`.
spec fn HolidayRule.year_of(self, day: DayNumber) -> Int {
  if DayNumber.of(day - @moved_by) is some(named) { Date.from_day_number(named).year } else { -1 }
}

fn HolidayRule.day_for(self, year: Year) -> DayNumber? {
  proved require @first_year <= year <= @last_year

  claim every day: DayNumber {
    (result == day) == (@falls_on(day) and @year_of(day) == year)
  }

  if @skipped_years.has(year) { return none }
  named = try @day.in_year(year)
  DayNumber.of(named.day_number() + @moved_by)
}

fn YearlyDay.mistake(self) -> InvalidHolidays? {
  claim (result is none) == @is_valid()

  leap_year = 2000
  match self {
    :date(month, _) | :nth(_, _, month) | :last(_, month) if Month.of(month) is none =>
      :month_out_of_range(month)
    :date(month, day) if Date.of(leap_year, month, day) is none => :no_such_day(month, day)
    :nth(count, _, _) if not (1 <= count <= 5) => :count_out_of_range(count)
    else => none
  }
}

fn YearlyDay.in_year(self, year: Year) -> Date? {
  proved require @is_valid()

  claim every date: Date { (result == date) == (date.year == year and @names(date)) }

  match self {
    :date(month, day) => Date.of(year, month, day)
    :nth(count, weekday, month) => first_in_month_from(year, month, 7 * count - 6, weekday)
    :last(weekday, month) =>
      first_in_month_from(year, month, time.days_in_month(year, month) - 6, weekday)
    :easter => easter_sunday(year)
  }
}

// The first such weekday on or after that day of the month, unless the month ends before it.
fn first_in_month_from(year: Year, month: Month, day: Int, weekday: Weekday) -> Date? {
  proved require 1 <= day <= 29

  claim every date: Date {
    (result == date)
      == (date.year == year
        and date.month == month
        and day <= date.day < day + 7
        and date.weekday() == Int(weekday) + 1)
  }

  start = try Date.of(year, month, day)
  Date.of(year, month, day + days_until(start, weekday))
}

fn days_until(date: Date, weekday: Weekday) -> Int {
  (Int(weekday) + 1 - date.weekday()).floor_mod(7)
}

// Easter is the first Sunday after the church's full moon on or after March 21.
fn easter_sunday(year: Year) -> Date? {
  claim result is some(date)
    and date.year == year
    and date.weekday() == 7
    and (date.month == 3 and date.day >= 22 or date.month == 4 and date.day <= 25)

  // The moon's dates repeat every 19 years. They shift when a century's leap day is left out, and
  // the other way eight times in 2,500 years.
  cycle = year % 19
  century = year / 100
  shift = century - century / 4 - (8 * century + 13) / 25
  var moon = (19 * cycle + 15 + shift) % 30

  // The full moon is never after April 18, and never on it twice in one cycle.
  if moon == 29 or (moon == 28 and cycle > 10) { moon -= 1 }

  after_moon = try day_of_march(year, 22 + moon)
  day_of_march(year, 22 + moon + days_until(after_moon, :sunday))
}

// Counts on into April, so that March 32 is April 1.
fn day_of_march(year: Year, day: Int) -> Date? {
  if day <= 31 { Date.of(year, 3, day) } else { Date.of(year, 4, day - 31) }
}
