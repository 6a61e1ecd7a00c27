// What holidays and substitutes mean in the claims. This file is only here for them.

import time { Date, DayNumber }
import ./holiday_rule { HolidayRule, Observance }
import ./hours { Weekday }
import ./local_moment { LocalMoment }

// Earliest first, and each once.
pub spec fn are_in_order(days: [DayNumber]) -> Bool {
  every j in 0..days.size {
    every i in 0..j { days[i] < days[j] }
  }
}

// Day 4 is a Monday. The week goes on outside the years 0 to 9999.
pub spec fn is_weekend_day(weekend: [Weekday], day: Int) -> Bool {
  any weekday in weekend { (day - 4).floor_mod(7) == Int(weekday) }
}

pub spec fn is_holiday(rules: [HolidayRule], day: DayNumber) -> Bool {
  any rule in rules {
    rule.observance is not :half_day_from(_) and rule.falls_on(day)
  }
}

pub spec fn is_in_half_day(rule: HolidayRule, moment: LocalMoment) -> Bool {
  rule.observance is :half_day_from(from) and any date: Date {
    rule.falls_on(date.day_number()) and moment.is_on(date) and moment >= LocalMoment.of(date, from)
  }
}

pub spec fn is_owed(
  rules: [HolidayRule],
  weekend: [Weekday],
  kind: Observance,
  day: DayNumber,
) -> Bool {
  is_weekend_day(weekend, day)
    and any rule in rules { rule.observance == kind and rule.falls_on(day) }
}

// Every day that's closer to the holiday is a weekend day, and so is a later one that's as close.
pub spec fn is_nearest(weekend: [Weekday], holiday: Int, day: Int) -> Bool {
  distance = (day - holiday).abs()
  not is_weekend_day(weekend, day)
    and every other in holiday - distance + 1..holiday + distance + 1 {
      other == day or is_weekend_day(weekend, other)
    }
}

pub spec fn is_nearest_substitute(
  rules: [HolidayRule],
  weekend: [Weekday],
  day: DayNumber,
) -> Bool {
  any holiday: DayNumber {
    is_owed(rules, weekend, :nearest_substitute, holiday) and is_nearest(weekend, holiday, day)
  }
}

// Whether a next-free substitute may go on this day, if no other has.
pub spec fn is_free(rules: [HolidayRule], weekend: [Weekday], day: DayNumber) -> Bool {
  not is_weekend_day(weekend, day)
    and not is_holiday(rules, day)
    and not is_nearest_substitute(rules, weekend, day)
}

// Each substitute is the first free day after its holiday that no earlier one took. They stop short
// of the holidays only when no such day is left.
pub spec fn are_placed(
  holidays: [DayNumber],
  substitutes: [DayNumber],
  is_free: fn(DayNumber) -> Bool,
) -> Bool {
  substitutes.size <= holidays.size
    and are_in_order(substitutes)
    and (every i, day in substitutes { holidays[i] < day and is_free(day) })
    and every i, holiday in holidays {
      every day: DayNumber {
        if holiday < day and (i >= substitutes.size or day < substitutes[i]) and is_free(day) {
          substitutes.has(day)
        }
      }
    }
}
