// Laws of the working time between two moments.

part of proved

// The cut may be anywhere, even outside the period.
pub proof fn working_time_is_the_sum_of_its_parts(
  calendar: Calendar,
  from: LocalMoment,
  cut: LocalMoment,
  to: LocalMoment,
) {
  claim calendar.working_time(from, to).micros()
    == calendar.working_time(from, cut).micros() + calendar.working_time(cut, to).micros()
}

// With the law above, this fixes working time in terms of `is_open` alone.
pub proof fn only_open_time_counts(calendar: Calendar, moment: LocalMoment, next: LocalMoment) {
  require next.since(moment) == 1us

  claim calendar.working_time(moment, next) == if calendar.is_open(moment) { 1us } else { 0s }
}

pub proof fn work_never_outruns_the_clock(calendar: Calendar, from: LocalMoment, to: LocalMoment) {
  require from <= to

  claim 0s <= calendar.working_time(from, to) <= to.since(from)
}

// So with no pauses, what `add` claims is what it would of the calendar alone.
pub proof fn with_no_pauses_all_open_time_counts(
  calendar: Calendar,
  from: LocalMoment,
  to: LocalMoment,
) {
  claim calendar.running_micros(from, to, []) == calendar.open_micros(from, to)
}
