// Runs the package on the largest calendars and periods, checks the answers and prints the times.

import time { Date, TimeOfDay }
import worktime {
  Calendar, HolidayList, HolidayRule, Hours, LocalMoment, Opening, Pause, SpecialDay, Weekday,
}
import /tests/helpers
import /tests/timing { best_of, print_time }

// The years 0 to 9999 are a whole number of weeks.
const all_weeks = 521_775

fn timed(job: Str, is_right: fn() -> Bool fails worktime.Refusal | worktime.InvalidHolidays) {
  print_time(job, best_of(1, job, is_right))
}

// Open for the first half of each minute, which makes 10,080 stretches in a week.
fn half_minutes() -> Calendar {
  var openings = List<Opening>()
  for minute in 0..24 * 60 {
    opens = TimeOfDay.from_ms_since_midnight(minute * 60_000)
    openings.push(Opening { days: Weekday.all, hours: Hours.of(opens, opens.plus(30s)) })
  }

  Calendar.weekly(openings)
}

fn main() {
  first = LocalMoment.earliest()
  last = LocalMoment.latest()
  dates = first.date().through(last.date())
  office = helpers.office()

  // If these walked through their weeks, the second would take hours.
  for weeks in [1, 500_000] {
    timed("a million deadlines, each {weeks.with_noun("week", "weeks")} away", () => {
      for i in 0..1_000_000 {
        amount = weeks * 40h + i * 1s
        if office.working_time(first, office.add(first, amount)) != amount { return false }
      }

      true
    })
  }

  timed("every working day's stretch in 10,000 years", () => {
    office.deadline(first, all_weeks * 40h).stretches.size == all_weeks * 5
  })

  four_days = office.with_holidays(dates.filter(date => date.weekday() == 2))
  timed("every stretch between 521,775 holidays", () => {
    four_days.open_stretches(first, last).size == all_weeks * 4
  })

  timed(
    "every date as a holiday",
    () => office.with_holidays(dates).working_time(first, last) == 0s,
  )

  short_hours = Hours.parse("10:00-11:00")
  timed("every date as a special day", () => {
    days = dates.reversed().map(date => SpecialDay { date, hours: [short_hours] })
    office.with_special_days(days).add(first, dates.size * 1h).date() == last.date()
  })

  timed("a pause on every date, given latest first", () => {
    ten = TimeOfDay.from_ms_since_midnight(10h.ms())
    pauses = dates.reversed().map(date => Pause {
      start: LocalMoment.of(date, ten),
      end: LocalMoment.of(date, ten.plus(1h)),
    })

    all_of_it = all_weeks * 4 * 7h
    four_days.deadline(first, all_of_it, pauses).stretches.size == all_weeks * 4 * 2
      and four_days.add(last, -all_of_it, pauses) == four_days.add(last, -all_weeks * 4 * 8h)
  })

  // Each Monday that's left takes a substitute, from a queue that grows for all ten thousand years.
  timed("a rule for each of 300 days in the year, with a six-day weekend", () => {
    var rules = List<HolidayRule>()
    for days in 0..300 {
      rules.push(HolidayRule(:date(1, 1), :next_free_substitute, days))
    }

    holidays = HolidayList(rules, weekend: Weekday.all[1..])
    holidays.dates(first.date(), last.date())
        == dates.filter(date => date.day_of_year() <= 300 or date.weekday() == 1)
      and office.with_holiday_rules(holidays).working_time(first, last)
        == dates.count(date => date.day_of_year() > 300 and 2 <= date.weekday() <= 5) * 8h
  })

  busy = half_minutes()
  timed("the hours shared by two detailed calendars with 521,775 holidays each", () => {
    one = busy.with_holidays(dates.filter(date => date.weekday() == 2))
    another = busy.with_holidays(dates.filter(date => date.weekday() == 4))
    one.intersection(another).working_time(first, last) == all_weeks * 5 * 12h
  })

  timed("200 holidays added one at a time to a detailed calendar, then covered by another", () => {
    var calendar = busy
    for week in 0..200 { calendar = calendar.with_holidays([dates[week * 7]]) }
    calendar.working_time(first, last) == (dates.size - 200) * 12h
      and calendar.union(busy).working_time(first, last) == dates.size * 12h
  })
}
