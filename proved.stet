// Laws that relate several calls. This file is only here for its proofs.

import time { Date, DayNumber, TimeOfDay }
import ./core/endless { EndlessMoment }
import ./core/spans
import ./core/ticks { day, week }
import ./holiday_terms {
  are_in_order, are_placed, is_free, is_holiday, is_nearest_substitute, is_weekend_day,
}
import ./pause { paused_spans }
import ./worktime {
  Calendar, HolidayList, HolidayRule, Hours, LocalMoment, Opening, Pause, SpecialDay, Stretch,
  Weekday,
}

// The cut may be anywhere, even outside the period.
pub proof fn working_time_is_the_sum_of_its_parts(
  calendar: Calendar,
  from: LocalMoment,
  cut: LocalMoment,
  to: LocalMoment,
) {
  claim calendar.working_time(from, to).micros()
    == calendar.working_time(from, cut).micros() + calendar.working_time(cut, to).micros()
}

// With the law above, this fixes working time in terms of `is_open` alone.
pub proof fn only_open_time_counts(calendar: Calendar, moment: LocalMoment, next: LocalMoment) {
  require next.since(moment) == 1us

  claim calendar.working_time(moment, next) == if calendar.is_open(moment) { 1us } else { 0s }
}

pub proof fn work_never_outruns_the_clock(calendar: Calendar, from: LocalMoment, to: LocalMoment) {
  require from <= to

  claim 0s <= calendar.working_time(from, to) <= to.since(from)
}

pub proof fn a_deadline_is_the_earliest_moment_with_enough_time(
  calendar: Calendar,
  start: LocalMoment,
  amount: Duration,
  other: LocalMoment,
) {
  require amount > 0s

  claim if calendar.add(start, amount) returns due {
    calendar.working_time(start, due) == amount
      and (calendar.working_time(start, other) >= amount) == (other >= due)
  }
}

pub proof fn counting_back_gives_the_latest_moment_with_enough_time(
  calendar: Calendar,
  end: LocalMoment,
  amount: Duration,
  other: LocalMoment,
) {
  require amount > 0s

  claim if calendar.subtract(end, amount) returns start {
    calendar.working_time(start, end) == amount
      and (calendar.working_time(other, end) >= amount) == (other <= start)
  }
}

// This carries the two laws above over to negative amounts.
pub proof fn a_negative_amount_counts_the_other_way(
  calendar: Calendar,
  moment: LocalMoment,
  amount: Duration,
) {
  claim if calendar.add(moment, amount) returns due { calendar.subtract(moment, -amount) == due }
  claim if calendar.subtract(moment, amount) returns start {
    calendar.add(moment, -amount) == start
  }
}

// Nobody is told that there's no deadline when there is one.
pub proof fn a_moment_that_exists_is_found(
  calendar: Calendar,
  from: LocalMoment,
  to: LocalMoment,
  amount: Duration,
) {
  require 0s <= amount <= calendar.working_time(from, to)

  claim calendar.add(from, amount) returns _ and calendar.subtract(to, amount) returns _
}

pub proof fn a_calendar_that_never_opens_again_refuses(
  calendar: Calendar,
  start: LocalMoment,
  amount: Duration,
) {
  require amount > 0s
  require every later: LocalMoment { later < start or not calendar.is_open(later) }

  claim not (calendar.add(start, amount) returns _)

  if calendar.add(start, amount) returns due {
    prove due > start and calendar.is_open(LocalMoment.at_tick(due.tick - 1))
  }
}

// Pausing a ticket and resuming it at once doesn't move its deadline.
pub proof fn adding_in_two_steps_gives_the_same_deadline(
  calendar: Calendar,
  start: LocalMoment,
  first: Duration,
  second: Duration,
) {
  require first >= 0s and second >= 0s

  claim if calendar.add(start, first) returns middle and calendar.add(middle, second) returns due {
    calendar.add(start, first + second) == due
  }
}

// So with no pauses, what `add` claims is what it would of the calendar alone.
pub proof fn with_no_pauses_all_open_time_counts(
  calendar: Calendar,
  from: LocalMoment,
  to: LocalMoment,
) {
  claim calendar.running_micros(from, to, []) == calendar.open_micros(from, to)
}

pub proof fn a_paused_deadline_is_the_earliest_moment_with_enough_time(
  calendar: Calendar,
  start: LocalMoment,
  amount: Duration,
  pauses: [Pause],
  other: LocalMoment,
) {
  require amount > 0s

  claim if calendar.add(start, amount, pauses) returns due {
    (calendar.running_micros(start, other, pauses) >= amount.micros()) == (other >= due)
  }
}

pub proof fn counting_back_over_pauses_gives_the_latest_moment_with_enough_time(
  calendar: Calendar,
  end: LocalMoment,
  amount: Duration,
  pauses: [Pause],
  other: LocalMoment,
) {
  require amount < 0s

  claim if calendar.add(end, amount, pauses) returns start {
    (calendar.running_micros(other, end, pauses) >= -amount.micros()) == (other <= start)
  }
}

// Waiting for a customer never leaves the desk with less time, whatever is in the log.
pub proof fn pauses_never_bring_a_deadline_forward(
  calendar: Calendar,
  start: LocalMoment,
  amount: Duration,
  pauses: [Pause],
) {
  require amount > 0s

  claim if calendar.add(start, amount, pauses) returns due {
    calendar.add(start, amount) returns unpaused and unpaused <= due
  }

  if calendar.add(start, amount, pauses) returns due {
    a_moment_that_exists_is_found(calendar, start, due, amount)
    a_deadline_is_the_earliest_moment_with_enough_time(calendar, start, amount, due)
  }
}

pub proof fn a_deadline_consumes_all_the_open_time_but_its_pauses(
  calendar: Calendar,
  start: LocalMoment,
  amount: Duration,
  pauses: [Pause],
  moment: LocalMoment,
) {
  claim if calendar.deadline(start, amount, pauses) returns deadline {
    (any stretch in deadline.stretches { stretch.start <= moment < stretch.end })
      == (min(start, deadline.due) <= moment < max(start, deadline.due)
        and calendar.is_open(moment)
        and not any logged in pauses { logged.start <= moment < logged.end })
  }
}

// Two logs that differ only in their order, in repeats, or in pauses that don't end after they
// start.
pub proof fn order_repeats_and_empty_pauses_change_no_answer(
  calendar: Calendar,
  start: LocalMoment,
  amount: Duration,
  pauses: [Pause],
  shuffled: [Pause],
) {
  require every logged in pauses { logged.end <= logged.start or shuffled.has(logged) }
  require every logged in shuffled { logged.end <= logged.start or pauses.has(logged) }

  claim if calendar.add(start, amount, pauses) returns due {
    calendar.add(start, amount, shuffled) returns other and other == due
  }

  claim if calendar.deadline(start, amount, pauses) returns deadline {
    calendar.deadline(start, amount, shuffled) returns other and other == deadline
  }

  // Where they refuse, `add` and `deadline` claim to give this reason.
  claim calendar.true_reason(start, amount.micros(), pauses)
    == calendar.true_reason(start, amount.micros(), shuffled)

  spans.same_ticks_make_the_same_list(paused_spans(pauses), paused_spans(shuffled))
}

// The next three laws speak only of std's dates and times of day, so they share no slip with the
// code that turns those into ticks.

spec fn iso_number(weekday: Weekday) -> Int {
  match weekday {
    :monday => 1
    :tuesday => 2
    :wednesday => 3
    :thursday => 4
    :friday => 5
    :saturday => 6
    :sunday => 7
  }
}

// Whether a shift is open at the time `at`, so many days after the date on which it starts.
spec fn is_in_shift(opens: TimeOfDay, closes: TimeOfDay, days_later: Int, at: TimeOfDay) -> Bool {
  if opens < closes { return days_later == 0 and opens <= at < closes }
  (days_later == 0 and at >= opens) or (days_later == 1 and at < closes)
}

pub proof fn weekly_hours_fall_on_their_weekday(
  weekday: Weekday,
  opens: TimeOfDay,
  closes: TimeOfDay,
  date: Date,
  at: TimeOfDay,
) {
  require opens != closes

  spec opening = Opening { days: [weekday], hours: Hours.of(opens, closes) }
  spec days_later = (date.weekday() - iso_number(weekday) + 7) % 7

  claim Calendar.weekly([opening]).is_open(LocalMoment.of(date, at))
    == is_in_shift(opens, closes, days_later, at)

  tick = LocalMoment.of(date, at).tick
  since_opening = days_later * day + (at.ms_since_midnight() - opens.ms_since_midnight()) * 1000
  prove Int(weekday) == iso_number(weekday) - 1
  prove (tick - Int(weekday) * day - opening.hours.opens).floor_mod(week)
    == since_opening.floor_mod(week)
}

pub proof fn a_holiday_closes_just_its_date(
  calendar: Calendar,
  holiday: Date,
  date: Date,
  at: TimeOfDay,
) {
  spec moment = LocalMoment.of(date, at)

  claim calendar.with_holidays([holiday]).is_open(moment)
    == (calendar.is_open(moment) and date != holiday)
}

pub proof fn special_hours_fall_on_their_date(
  calendar: Calendar,
  special_date: Date,
  opens: TimeOfDay,
  closes: TimeOfDay,
  date: Date,
  at: TimeOfDay,
) {
  require opens != closes

  spec special = SpecialDay { date: special_date, hours: [Hours.of(opens, closes)] }
  spec moment = LocalMoment.of(date, at)
  spec days_later = time.days_between(special_date, date)

  claim calendar.with_special_days([special]).is_open(moment)
    == (is_in_shift(opens, closes, days_later, at)
      or (days_later != 0 and calendar.is_open(moment)))
}

pub proof fn a_weekend_falls_on_its_weekdays(weekend: [Weekday], date: Date) {
  claim is_weekend_day(weekend, date.day_number())
    == any weekday in weekend { date.weekday() == iso_number(weekday) }
}

// `moment` can be any microsecond of `date`, and the listing can be of any period around it.
pub proof fn rules_close_just_the_listed_dates_and_half_days(
  calendar: Calendar,
  rules: [HolidayRule],
  weekend: [Weekday],
  moment: LocalMoment,
  date: Date,
  from: Date,
  to: Date,
) {
  require moment.is_on(date) and from <= date <= to

  spec is_in_half_day = any rule in rules {
    rule.observance is :half_day_from(at)
      and rule.falls_on(date.day_number())
      and moment >= LocalMoment.of(date, at)
  }

  claim if HolidayList.new(rules, weekend) returns holidays {
    calendar.with_holiday_rules(holidays).is_open(moment)
      == (calendar.is_open(moment)
        and not holidays.dates(from, to).has(date)
        and not is_in_half_day)
  }
}

pub proof fn a_holiday_is_listed_in_any_period_around_it(
  holidays: HolidayList,
  date: Date,
  from: Date,
  to: Date,
) {
  claim holidays.dates(from, to).has(date)
    == (from <= date <= to and holidays.dates(date, date).has(date))
}

pub proof fn order_and_repeats_change_no_holiday(
  rules: [HolidayRule],
  shuffled: [HolidayRule],
  weekend: [Weekday],
  date: Date,
) {
  require every rule in rules {
    any other in shuffled { identical(rule, other) }
  }

  require every rule in shuffled {
    any other in rules { identical(rule, other) }
  }

  claim if HolidayList.new(rules, weekend) returns one
      and HolidayList.new(shuffled, weekend) returns another {
    one.dates(date, date).has(date) == another.dates(date, date).has(date)
  }

  if HolidayList.new(rules, weekend) returns one
      and HolidayList.new(shuffled, weekend) returns another {
    prove every number: DayNumber { is_holiday(rules, number) == is_holiday(shuffled, number) }
    prove every number: DayNumber {
      is_nearest_substitute(rules, weekend, number)
        == is_nearest_substitute(shuffled, weekend, number)
    }

    same_members_sorted(one.owed, another.owed, (a, b) => a < b)
    there_is_one_placing(rules, weekend, one.owed, one.next_free, another.next_free, one.owed.size)
  }
}

// Two placings agree on their first `count` substitutes, so `are_placed` leaves no choice open.
proof fn there_is_one_placing(
  rules: [HolidayRule],
  weekend: [Weekday],
  owed: [DayNumber],
  one: [DayNumber],
  another: [DayNumber],
  count: Int,
) {
  require are_placed(owed, one, number => is_free(rules, weekend, number))
  require are_placed(owed, another, number => is_free(rules, weekend, number))
  require count >= 0
  decreases count

  claim min(one.size, count) == min(another.size, count)
  claim every i in 0..min(one.size, count) { one[i] == another[i] }

  if count > 0 {
    there_is_one_placing(rules, weekend, owed, one, another, count - 1)
  }
}

pub proof fn a_next_free_substitute_is_a_day_off_of_its_own(
  rules: [HolidayRule],
  weekend: [Weekday],
  date: Date,
) {
  spec number = date.day_number()

  claim if HolidayList.new(rules, weekend) returns holidays and holidays.next_free.has(number) {
    holidays.dates(date, date).has(date)
      and (every weekday in weekend { date.weekday() != iso_number(weekday) })
      and not is_holiday(rules, number)
      and not is_nearest_substitute(rules, weekend, number)
      and every i, one in holidays.next_free {
        every j, another in holidays.next_free { i == j or one != another }
      }
  }
}

// A refusal's reason depends on what a calendar does outside the years 0 to 9999. The laws from
// here on say that it does there what its caller described, however it was made.

pub proof fn the_endless_clock_extends_the_real_one(calendar: Calendar, moment: LocalMoment) {
  claim calendar.is_open_on_endless_clock(moment.tick) == calendar.is_open(moment)
}

pub proof fn weekly_hours_repeat_forever(
  openings: [Opening],
  moment: LocalMoment,
  far: EndlessMoment,
) {
  require (far.tick - moment.tick) % week == 0

  claim Calendar.weekly(openings).is_open_on_endless_clock(far.tick)
    == Calendar.weekly(openings).is_open(moment)
}

pub proof fn always_and_never_have_no_end(start: LocalMoment, far: EndlessMoment) {
  claim Calendar.always_open().is_open_on_endless_clock(far.tick)
    and not Calendar.never_open().is_open_on_endless_clock(far.tick)
  claim Calendar.open_from(start).is_open_on_endless_clock(far.tick)
    == (far.tick >= start.tick or start == LocalMoment.earliest())
}

pub proof fn only_a_stretch_to_an_end_of_the_clock_goes_past_it(
  stretches: [Stretch],
  far: EndlessMoment,
) {
  claim Calendar.open_during(stretches).is_open_on_endless_clock(far.tick)
    == any stretch in stretches {
      (stretch.start.tick <= far.tick or stretch.start == LocalMoment.earliest())
        and (far.tick < stretch.end.tick or stretch.end == LocalMoment.latest())
    }
}

pub proof fn a_stretch_with_no_end_is_open_from_its_start(stretch: Stretch, far: EndlessMoment) {
  require stretch.end == LocalMoment.latest()

  claim Calendar.open_during([stretch]).is_open_on_endless_clock(far.tick)
    == Calendar.open_from(stretch.start).is_open_on_endless_clock(far.tick)
}

// Nobody whose ticket is on hold is left to think that they mistyped its amount.
pub proof fn a_ticket_on_hold_is_never_out_of_range(
  calendar: Calendar,
  start: LocalMoment,
  micros: Int,
  pauses: [Pause],
  logged: Pause,
) {
  require pauses.has(logged) and logged.start < logged.end

  claim if micros > 0 and logged.end == LocalMoment.latest() {
    calendar.true_reason(start, micros, pauses) == :never_opens_again
  }

  claim if micros < 0 and logged.start == LocalMoment.earliest() {
    calendar.true_reason(start, micros, pauses) == :never_open_before
  }
}

pub proof fn calendars_combine_forever(a: Calendar, b: Calendar, far: EndlessMoment) {
  claim a.union(b).is_open_on_endless_clock(far.tick)
    == (a.is_open_on_endless_clock(far.tick) or b.is_open_on_endless_clock(far.tick))
  claim a.intersection(b).is_open_on_endless_clock(far.tick)
    == (a.is_open_on_endless_clock(far.tick) and b.is_open_on_endless_clock(far.tick))
  claim a.difference(b).is_open_on_endless_clock(far.tick)
    == (a.is_open_on_endless_clock(far.tick) and not b.is_open_on_endless_clock(far.tick))
}

spec fn is_off_the_clock(far: EndlessMoment) -> Bool {
  far.tick < LocalMoment.earliest().tick or far.tick > LocalMoment.latest().tick
}

pub proof fn holidays_never_come_back(calendar: Calendar, dates: [Date], far: EndlessMoment) {
  require is_off_the_clock(far)

  claim calendar.with_holidays(dates).is_open_on_endless_clock(far.tick)
    == calendar.is_open_on_endless_clock(far.tick)
}

pub proof fn holiday_rules_hold_in_no_other_year(
  calendar: Calendar,
  holidays: HolidayList,
  far: EndlessMoment,
) {
  require is_off_the_clock(far)

  claim calendar.with_holiday_rules(holidays).is_open_on_endless_clock(far.tick)
    == calendar.is_open_on_endless_clock(far.tick)
}

// A special night on the last date does run into the year 10000.
pub proof fn special_days_never_come_back(
  calendar: Calendar,
  days: [SpecialDay],
  far: EndlessMoment,
) {
  require is_off_the_clock(far)

  claim calendar.with_special_days(days).is_open_on_endless_clock(far.tick)
    == (calendar.is_open_on_endless_clock(far.tick)
      or any special in days { special.includes(far.tick) })
}
