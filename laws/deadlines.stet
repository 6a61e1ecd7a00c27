// Laws of deadlines. Where one has a twin with pauses, that comes straight after it.

part of proved

pub proof fn a_deadline_is_the_earliest_moment_with_enough_time(
  calendar: Calendar,
  start: LocalMoment,
  amount: Duration,
  other: LocalMoment,
) {
  require amount > 0s

  claim if calendar.add(start, amount) returns due {
    calendar.working_time(start, due) == amount
      and (calendar.working_time(start, other) >= amount) == (other >= due)
  }
}

// The same with pauses, where only the time that's open and in no pause counts.
pub proof fn a_paused_deadline_is_the_earliest_moment_with_enough_time(
  calendar: Calendar,
  start: LocalMoment,
  amount: Duration,
  pauses: [Pause],
  other: LocalMoment,
) {
  require amount > 0s

  claim if calendar.add(start, amount, pauses) returns due {
    (calendar.running_micros(start, other, pauses) >= amount.micros()) == (other >= due)
  }
}

pub proof fn counting_back_gives_the_latest_moment_with_enough_time(
  calendar: Calendar,
  end: LocalMoment,
  amount: Duration,
  other: LocalMoment,
) {
  require amount > 0s

  claim if calendar.subtract(end, amount) returns start {
    calendar.working_time(start, end) == amount
      and (calendar.working_time(other, end) >= amount) == (other <= start)
  }
}

// The same with pauses. `subtract` takes none, so this adds a negative amount.
pub proof fn counting_back_over_pauses_gives_the_latest_moment_with_enough_time(
  calendar: Calendar,
  end: LocalMoment,
  amount: Duration,
  pauses: [Pause],
  other: LocalMoment,
) {
  require amount < 0s

  claim if calendar.add(end, amount, pauses) returns start {
    (calendar.running_micros(other, end, pauses) >= -amount.micros()) == (other <= start)
  }
}

// This carries the two laws without pauses over to negative amounts.
pub proof fn a_negative_amount_counts_the_other_way(
  calendar: Calendar,
  moment: LocalMoment,
  amount: Duration,
) {
  claim if calendar.add(moment, amount) returns due { calendar.subtract(moment, -amount) == due }
  claim if calendar.subtract(moment, amount) returns start {
    calendar.add(moment, -amount) == start
  }
}

// Work that's done in two parts, one straight after the other, ends when the whole of it would.
pub proof fn adding_in_two_steps_gives_the_same_deadline(
  calendar: Calendar,
  start: LocalMoment,
  first: Duration,
  second: Duration,
) {
  require first >= 0s and second >= 0s

  claim if calendar.add(start, first) returns middle and calendar.add(middle, second) returns due {
    calendar.add(start, first + second) == due
  }
}

// When there is a deadline, and when there is a refusal.

// Nobody is told that there's no deadline when there is one.
pub proof fn a_moment_that_exists_is_found(
  calendar: Calendar,
  from: LocalMoment,
  to: LocalMoment,
  amount: Duration,
) {
  require 0s <= amount <= calendar.working_time(from, to)

  claim calendar.add(from, amount) returns _ and calendar.subtract(to, amount) returns _
}

pub proof fn a_calendar_that_never_opens_again_refuses(
  calendar: Calendar,
  start: LocalMoment,
  amount: Duration,
) {
  require amount > 0s
  require every later: LocalMoment { later < start or not calendar.is_open(later) }

  claim not (calendar.add(start, amount) returns _)

  if calendar.add(start, amount) returns due {
    prove due > start and calendar.is_open(LocalMoment.at_tick(due.tick - 1))
  }
}

// Nobody whose ticket is on hold is left to think that they mistyped its amount.
pub proof fn a_ticket_on_hold_is_never_out_of_range(
  calendar: Calendar,
  start: LocalMoment,
  micros: Int,
  pauses: [Pause],
  logged: Pause,
) {
  require pauses.has(logged) and logged.start < logged.end

  claim if micros > 0 and logged.end == LocalMoment.latest() {
    calendar.true_reason(start, micros, pauses) == :never_opens_again
  }

  claim if micros < 0 and logged.start == LocalMoment.earliest() {
    calendar.true_reason(start, micros, pauses) == :never_open_before
  }
}

// What a ticket's pauses can change, and what they can't.

// Waiting for a customer never leaves the desk with less time, whatever is in the log.
pub proof fn pauses_never_bring_a_deadline_forward(
  calendar: Calendar,
  start: LocalMoment,
  amount: Duration,
  pauses: [Pause],
) {
  require amount > 0s

  claim if calendar.add(start, amount, pauses) returns due {
    calendar.add(start, amount) returns unpaused and unpaused <= due
  }

  if calendar.add(start, amount, pauses) returns due {
    a_moment_that_exists_is_found(calendar, start, due, amount)
    a_deadline_is_the_earliest_moment_with_enough_time(calendar, start, amount, due)
  }
}

pub proof fn a_deadline_consumes_all_the_open_time_but_its_pauses(
  calendar: Calendar,
  start: LocalMoment,
  amount: Duration,
  pauses: [Pause],
  moment: LocalMoment,
) {
  claim if calendar.deadline(start, amount, pauses) returns deadline {
    (any stretch in deadline.stretches { stretch.start <= moment < stretch.end })
      == (min(start, deadline.due) <= moment < max(start, deadline.due)
        and calendar.is_open(moment)
        and not any logged in pauses { logged.start <= moment < logged.end })
  }
}

// Two logs that differ only in their order, in repeats, or in pauses that don't end after they
// start.
pub proof fn order_repeats_and_empty_pauses_change_no_answer(
  calendar: Calendar,
  start: LocalMoment,
  amount: Duration,
  pauses: [Pause],
  shuffled: [Pause],
) {
  require every logged in pauses { logged.end <= logged.start or shuffled.has(logged) }
  require every logged in shuffled { logged.end <= logged.start or pauses.has(logged) }

  claim if calendar.add(start, amount, pauses) returns due {
    calendar.add(start, amount, shuffled) returns other and other == due
  }

  claim if calendar.deadline(start, amount, pauses) returns deadline {
    calendar.deadline(start, amount, shuffled) returns other and other == deadline
  }

  // Where they refuse, `add` and `deadline` claim to give this reason.
  claim calendar.true_reason(start, amount.micros(), pauses)
    == calendar.true_reason(start, amount.micros(), shuffled)

  spans.same_ticks_make_the_same_list(paused_spans(pauses), paused_spans(shuffled))
}
