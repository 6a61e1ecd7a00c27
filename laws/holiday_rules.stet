// Laws of lists of holiday rules, and of their substitutes.

part of proved

pub proof fn a_weekend_falls_on_its_weekdays(weekend: [Weekday], date: Date) {
  claim is_weekend_day(weekend, date.day_number())
    == any weekday in weekend { date.weekday() == iso_number(weekday) }
}

// `moment` can be any microsecond of `date`, and the listing can be of any period around it.
pub proof fn rules_close_just_the_listed_dates_and_half_days(
  calendar: Calendar,
  rules: [HolidayRule],
  weekend: [Weekday],
  moment: LocalMoment,
  date: Date,
  from: Date,
  to: Date,
) {
  require moment.is_on(date) and from <= date <= to

  spec is_in_half_day = any rule in rules {
    rule.observance is :half_day_from(at)
      and rule.falls_on(date.day_number())
      and moment >= LocalMoment.of(date, at)
  }

  claim if HolidayList.new(rules, weekend) returns holidays {
    calendar.with_holiday_rules(holidays).is_open(moment)
      == (calendar.is_open(moment)
        and not holidays.dates(from, to).has(date)
        and not is_in_half_day)
  }
}

pub proof fn a_holiday_is_listed_in_any_period_around_it(
  holidays: HolidayList,
  date: Date,
  from: Date,
  to: Date,
) {
  claim holidays.dates(from, to).has(date)
    == (from <= date <= to and holidays.dates(date, date).has(date))
}

pub proof fn order_and_repeats_change_no_holiday(
  rules: [HolidayRule],
  shuffled: [HolidayRule],
  weekend: [Weekday],
  date: Date,
) {
  require every rule in rules {
    any other in shuffled { identical(rule, other) }
  }

  require every rule in shuffled {
    any other in rules { identical(rule, other) }
  }

  claim if HolidayList.new(rules, weekend) returns one
      and HolidayList.new(shuffled, weekend) returns another {
    one.dates(date, date).has(date) == another.dates(date, date).has(date)
  }

  if HolidayList.new(rules, weekend) returns one
      and HolidayList.new(shuffled, weekend) returns another {
    prove every number: DayNumber { is_holiday(rules, number) == is_holiday(shuffled, number) }
    prove every number: DayNumber {
      is_nearest_substitute(rules, weekend, number)
        == is_nearest_substitute(shuffled, weekend, number)
    }

    same_members_sorted(one.owed, another.owed, (a, b) => a < b)
    there_is_one_placing(rules, weekend, one.owed, one.next_free, another.next_free, one.owed.size)
  }
}

// Two placings agree on their first `count` substitutes, so `are_placed` leaves no choice open.
proof fn there_is_one_placing(
  rules: [HolidayRule],
  weekend: [Weekday],
  owed: [DayNumber],
  one: [DayNumber],
  another: [DayNumber],
  count: Int,
) {
  require are_placed(owed, one, number => is_free(rules, weekend, number))
  require are_placed(owed, another, number => is_free(rules, weekend, number))
  require count >= 0
  decreases count

  claim min(one.size, count) == min(another.size, count)
  claim every i in 0..min(one.size, count) { one[i] == another[i] }

  if count > 0 {
    there_is_one_placing(rules, weekend, owed, one, another, count - 1)
  }
}

pub proof fn a_next_free_substitute_is_a_day_off_of_its_own(
  rules: [HolidayRule],
  weekend: [Weekday],
  date: Date,
) {
  spec number = date.day_number()

  claim if HolidayList.new(rules, weekend) returns holidays and holidays.next_free.has(number) {
    holidays.dates(date, date).has(date)
      and (every weekday in weekend { date.weekday() != iso_number(weekday) })
      and not is_holiday(rules, number)
      and not is_nearest_substitute(rules, weekend, number)
      and every i, one in holidays.next_free {
        every j, another in holidays.next_free { i == j or one != another }
      }
  }
}
