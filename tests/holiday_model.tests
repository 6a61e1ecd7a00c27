// Compares holiday rules with a slow model, which looks at one date after another and shares no
// arithmetic with the package.

import time { Date, Month, TimeOfDay, Year }
import worktime {
  Calendar, HolidayList, HolidayRule, Hours, LocalMoment, Observance, Opening, Weekday, YearlyDay,
}

data Rule {
  day: YearlyDay,
  observance: Observance,
  moved_by: Int = 0,
  first_year: Int = 0,
  last_year: Int = 9999,
  skipped_years: List<Int> = [],
}

fn Rule.build(self) -> HolidayRule {
  HolidayRule(@day, @observance, @moved_by, @first_year, @last_year, @skipped_years)
}

fn date_of(year: Int, month: Int, day: Int) -> Date {
  Date.of(year, month, day) else panic("not a date")
}

fn weekday_of(date: Date) -> Weekday { Weekday.all[date.weekday() - 1] }

// The anonymous Gregorian algorithm of 1876, with the letters that Meeus gives it.
fn easter(year: Int) -> Date {
  (a, b, c) = (year % 19, year / 100, year % 100)
  g = (b - (b + 8) / 25 + 1) / 3
  h = (19 * a + b - b / 4 - g + 15) % 30
  l = (32 + 2 * (b % 4) + 2 * (c / 4) - h - c % 4) % 7
  m = (a + 11 * h + 22 * l) / 451
  date_of(year, (h + l - 7 * m + 114) / 31, (h + l - 7 * m + 114) % 31 + 1)
}

fn all_in_month(year: Int, month: Int, weekday: Weekday) -> List<Date> {
  first = date_of(year, month, 1)
  first.through(first.with_day(31)).filter(date => weekday_of(date) == weekday)
}

fn Rule.dates(self) -> List<Date> {
  var dates = List<Date>()
  for year in @first_year..=@last_year {
    if @skipped_years.has(year) { continue }
    named: Date? = match @day {
      :date(month, day) => Date.of(year, month, day)
      :nth(count, weekday, month) => all_in_month(year, month, weekday).get(count - 1)
      :last(weekday, month) => all_in_month(year, month, weekday).last()
      :easter => easter(year)
    }

    if named?.plus_days(@moved_by) is some(date) { dates.push(date) }
  }

  dates
}

fn nearest(holiday: Date, weekend: [Weekday]) -> Date? {
  is_weekend =
    List.filled_by(7, days => weekend.has(Weekday.all[(holiday.weekday() - 1 + days) % 7]))
  ahead = is_weekend.find(false) else panic("a seven-day weekend")
  behind = 7 - (is_weekend.find_last_where(is_off => not is_off) else panic("a seven-day weekend"))
  holiday.plus_days(if ahead <= behind { ahead } else { -behind })
}

fn next_free(holiday: Date, weekend: [Weekday], days_off: Set<Date>) -> Date? {
  var date = try holiday.plus_days(1)
  while weekend.has(weekday_of(date)) or days_off.has(date) { date = try date.plus_days(1) }
  date
}

fn days_off(rules: [Rule], weekend: [Weekday]) -> List<Date> {
  var off = Set<Date>(), asks_nearest = Set<Date>(), asks_next_free = Set<Date>()
  for rule in rules {
    if rule.observance is :half_day_from(_) { continue }
    for date in rule.dates() {
      off.add(date)
      if not weekend.has(weekday_of(date)) { continue }
      if rule.observance == :nearest_substitute { asks_nearest.add(date) }
      if rule.observance == :next_free_substitute { asks_next_free.add(date) }
    }
  }

  for holiday in asks_nearest {
    if nearest(holiday, weekend) is some(date) { off.add(date) }
  }

  for holiday in asks_next_free.keys().sorted() {
    if next_free(holiday, weekend, off) is some(date) { off.add(date) }
  }

  off.keys().sorted()
}

fn all_dates(holidays: HolidayList) -> List<Date> {
  holidays.dates(date_of(0, 1, 1), date_of(9999, 12, 31))
}

test "each kind of rule gives the model's dates in all ten thousand years" {
  rules = [
    Rule { day: :easter, observance: :nearest_substitute },
    Rule { day: :date(2, 29), observance: :next_free_substitute, moved_by: 366 },
    Rule { day: :nth(5, :sunday, 2), observance: :next_free_substitute, moved_by: -366 },
    Rule { day: :last(:friday, 12), observance: :nearest_substitute, moved_by: 1 },
  ]

  expect all_dates(HolidayList(rules.map(rule => rule.build())))
    == days_off(rules, [:saturday, :sunday])
}

// Drawn rules hold in up to three years. Many fall around New Year, so that they and their
// substitutes meet, and cross both ends of the years 0 to 9999.
type FirstYear = Int where 0 <= it <= 9997
type YearOfThree = Int where 0 <= it < 3
type Count = Int where 1 <= it <= 5
type DayOfLeapYear = Int where 0 <= it < 366
type SmallMove = Int where -4 <= it <= 4
type AnyMove = Int where -366 <= it <= 366

type DrawnDay =
  | new_year(SmallMove)
  | new_years_eve(SmallMove)
  | date(DayOfLeapYear, AnyMove)
  | nth(Count, Weekday, Month, AnyMove)
  | last(Weekday, Month, AnyMove)
  | easter(AnyMove)

data DrawnRule {
  day: DrawnDay,
  observance: Observance,
  years: (YearOfThree, YearOfThree),
  skipped: YearOfThree?,
}

data DrawnWeekend { days: [Bool; 7], but_not: Weekday }

fn DrawnWeekend.list(self) -> List<Weekday> {
  Weekday.all.filter(weekday => @days[Int(weekday)] and weekday != @but_not)
}

fn DrawnRule.from(self, year: Int) -> Rule {
  named: (YearlyDay, Int) = match @day {
    :new_year(days) => (:date(1, 1), days)
    :new_years_eve(days) => (:date(12, 31), days)
    :date(index, days) => {
      date = date_of(2028, 1, 1).plus_days(index) else panic("out of range")
      (:date(date.month, date.day), days)
    }
    :nth(count, weekday, month, days) => (:nth(count, weekday, month), days)
    :last(weekday, month, days) => (:last(weekday, month), days)
    :easter(days) => (:easter, days)
  }

  Rule {
    day: named.0,
    observance: @observance,
    moved_by: named.1,
    first_year: year + min(@years.0, @years.1),
    last_year: year + max(@years.0, @years.1),
    skipped_years: if @skipped is some(skipped) { [year + skipped] } else { [] },
  }
}

test "a listing is the model's, in any order, with repeats, and for any period" (
  drawn: List<DrawnRule>,
  weekend: DrawnWeekend,
  other_year: FirstYear,
) {
  for year in [0, 2027, 9997, other_year] {
    rules = drawn.map(rule => rule.from(year))
    expected = days_off(rules, weekend.list())
    built = rules.map(rule => rule.build())
    expect all_dates(HolidayList(built, weekend.list())) == expected

    holidays = HolidayList(built.reversed() + built, weekend.list())
    ends = expected.first_items(3) + expected.last_items(3) + [date_of(year, 7, 1)]
    for from in ends {
      for to in ends {
        expect holidays.dates(from, to) == expected.filter(date => from <= date <= to)
      }
    }
  }
}

test "a calendar loses the model's dates and half days, and nothing else" (
  drawn: List<DrawnRule>,
  weekend: DrawnWeekend,
  other_year: FirstYear,
) {
  nights =
    Calendar.weekly([Opening { days: [:monday, :friday], hours: Hours.parse("12:00-06:00") }])
  for year in [0, 2027, 9997, other_year] {
    rules = drawn.map(rule => rule.from(year))
    var open = Calendar.always_open().with_holidays(days_off(rules, weekend.list()))
    for rule in rules {
      :half_day_from(from) = rule.observance else continue
      evenings =
        Calendar.weekly([Opening { days: Weekday.all, hours: Hours.parse("{from}-24:00") }])
      on_its_dates = evenings.difference(evenings.with_holidays(rule.dates()))
      open = open.difference(on_its_dates)
    }

    holidays = HolidayList(rules.map(rule => rule.build()), weekend.list())
    for usual in [Calendar.always_open(), nights] {
      expect_same_hours(usual.with_holiday_rules(holidays), usual.intersection(open))
    }
  }
}

fn expect_same_hours(one: Calendar, other: Calendar) {
  mismatch = one.difference(other).union(other.difference(one))
  expect mismatch.add(LocalMoment.earliest(), 1us) fails :never_opens_again
}
