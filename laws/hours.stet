// Laws of where weekly hours, holidays and special days fall. They speak only of std's dates and
// times of day, so they share no slip with the code that turns those into ticks.

part of proved

spec fn iso_number(weekday: Weekday) -> Int {
  match weekday {
    :monday => 1
    :tuesday => 2
    :wednesday => 3
    :thursday => 4
    :friday => 5
    :saturday => 6
    :sunday => 7
  }
}

// Whether a shift is open at the time `at`, so many days after the date on which it starts.
spec fn is_in_shift(opens: TimeOfDay, closes: TimeOfDay, days_later: Int, at: TimeOfDay) -> Bool {
  if opens < closes { return days_later == 0 and opens <= at < closes }
  (days_later == 0 and at >= opens) or (days_later == 1 and at < closes)
}

pub proof fn weekly_hours_fall_on_their_weekday(
  weekday: Weekday,
  opens: TimeOfDay,
  closes: TimeOfDay,
  date: Date,
  at: TimeOfDay,
) {
  require opens != closes

  spec opening = Opening { days: [weekday], hours: Hours.of(opens, closes) }
  spec days_later = (date.weekday() - iso_number(weekday) + 7) % 7

  claim Calendar.weekly([opening]).is_open(LocalMoment.of(date, at))
    == is_in_shift(opens, closes, days_later, at)

  tick = LocalMoment.of(date, at).tick
  since_opening = days_later * day + (at.ms_since_midnight() - opens.ms_since_midnight()) * 1000
  prove Int(weekday) == iso_number(weekday) - 1
  prove (tick - Int(weekday) * day - opening.hours.opens).floor_mod(week)
    == since_opening.floor_mod(week)
}

pub proof fn a_holiday_closes_just_its_date(
  calendar: Calendar,
  holiday: Date,
  date: Date,
  at: TimeOfDay,
) {
  spec moment = LocalMoment.of(date, at)

  claim calendar.with_holidays([holiday]).is_open(moment)
    == (calendar.is_open(moment) and date != holiday)
}

pub proof fn special_hours_fall_on_their_date(
  calendar: Calendar,
  special_date: Date,
  opens: TimeOfDay,
  closes: TimeOfDay,
  date: Date,
  at: TimeOfDay,
) {
  require opens != closes

  spec special = SpecialDay { date: special_date, hours: [Hours.of(opens, closes)] }
  spec moment = LocalMoment.of(date, at)
  spec days_later = time.days_between(special_date, date)

  claim calendar.with_special_days([special]).is_open(moment)
    == (is_in_shift(opens, closes, days_later, at)
      or (days_later != 0 and calendar.is_open(moment)))
}
