// Laws that relate several calls. This file is only here for its proofs.

import ./worktime { Calendar, LocalMoment }

// The cut may be anywhere, even outside the period.
pub proof fn working_time_is_the_sum_of_its_parts(
  calendar: Calendar,
  from: LocalMoment,
  cut: LocalMoment,
  to: LocalMoment,
) {
  claim calendar.working_time(from, to).micros()
    == calendar.working_time(from, cut).micros() + calendar.working_time(cut, to).micros()
}

// With the law above, this fixes working time in terms of `is_open` alone.
pub proof fn only_open_time_counts(calendar: Calendar, moment: LocalMoment, next: LocalMoment) {
  require next.since(moment) == 1us

  claim calendar.working_time(moment, next) == if calendar.is_open(moment) { 1us } else { 0s }
}

pub proof fn work_never_outruns_the_clock(calendar: Calendar, from: LocalMoment, to: LocalMoment) {
  require from <= to

  claim 0s <= calendar.working_time(from, to) <= to.since(from)
}

pub proof fn a_deadline_is_the_earliest_moment_with_enough_time(
  calendar: Calendar,
  start: LocalMoment,
  amount: Duration,
  other: LocalMoment,
) {
  require amount > 0s

  claim if calendar.add(start, amount) returns due {
    calendar.working_time(start, due) == amount
      and (calendar.working_time(start, other) >= amount) == (other >= due)
  }
}

pub proof fn counting_back_gives_the_latest_moment_with_enough_time(
  calendar: Calendar,
  end: LocalMoment,
  amount: Duration,
  other: LocalMoment,
) {
  require amount > 0s

  claim if calendar.subtract(end, amount) returns start {
    calendar.working_time(start, end) == amount
      and (calendar.working_time(other, end) >= amount) == (other <= start)
  }
}

// This carries the two laws above over to negative amounts.
pub proof fn a_negative_amount_counts_the_other_way(
  calendar: Calendar,
  moment: LocalMoment,
  amount: Duration,
) {
  claim if calendar.add(moment, amount) returns due { calendar.subtract(moment, -amount) == due }
  claim if calendar.subtract(moment, amount) returns start {
    calendar.add(moment, -amount) == start
  }
}

// Nobody is told that there's no deadline when there is one.
pub proof fn a_moment_that_exists_is_found(
  calendar: Calendar,
  from: LocalMoment,
  to: LocalMoment,
  amount: Duration,
) {
  require 0s <= amount <= calendar.working_time(from, to)

  claim calendar.add(from, amount) returns _ and calendar.subtract(to, amount) returns _
}

pub proof fn a_calendar_that_never_opens_again_refuses(
  calendar: Calendar,
  start: LocalMoment,
  amount: Duration,
) {
  require amount > 0s
  require every later: LocalMoment { later < start or not calendar.is_open(later) }

  claim not (calendar.add(start, amount) returns _)

  if calendar.add(start, amount) returns due {
    prove due > start and calendar.is_open(LocalMoment.at_tick(due.tick - 1))
  }
}

// Pausing a ticket and resuming it at once doesn't move its deadline.
pub proof fn adding_in_two_steps_gives_the_same_deadline(
  calendar: Calendar,
  start: LocalMoment,
  first: Duration,
  second: Duration,
) {
  require first >= 0s and second >= 0s

  claim if calendar.add(start, first) returns middle and calendar.add(middle, second) returns due {
    calendar.add(start, first + second) == due
  }
}
