// Calendars of open hours, and arithmetic on the working time in them.
//
// Make a calendar with `Calendar.weekly`, give it holidays and special days, and combine it with
// others. Then `deadline`, `add`, `subtract` and `working_time` count only the time that it's open.
// All times are readings of one local clock, on which every day has 24 hours.

pub module

must not panic

part calendar_terms, proofs/worktime

import time { Date }
import ./core/endless
import ./core/paused
import ./core/spans { Span, are_apart, covers }
import ./core/ticks { Tick, horizon }
import ./core/timeline { Timeline }
import ./core/week as weeks { Week }
import ./holiday_list
import ./holiday_rule
import ./hours
import ./local_moment { LocalTick }
import ./pause { is_paused, paused_spans }

pub type LocalMoment = local_moment.LocalMoment
pub type Weekday = hours.Weekday
pub type Hours = hours.Hours
pub type Opening = hours.Opening
pub type SpecialDay = hours.SpecialDay
pub type InvalidHours = hours.InvalidHours
pub type YearlyDay = holiday_rule.YearlyDay
pub type Observance = holiday_rule.Observance
pub type HolidayRule = holiday_rule.HolidayRule
pub type HolidayList = holiday_list.HolidayList
pub type InvalidHolidays = holiday_rule.InvalidHolidays
pub type Pause = pause.Pause

pub const monday_to_friday: List<Weekday> = [:monday, :tuesday, :wednesday, :thursday, :friday]

// Says which moments are open. A calendar never changes: its methods return new ones.
pub type Calendar { timeline: Timeline }

// The time from `start` up to, but not including, `end`. When it's given to `open_during`, one that
// ends at `LocalMoment.latest()` has no end, and takes in that moment and all time after it. One
// that starts at `LocalMoment.earliest()` has no beginning.
pub data Stretch { start: LocalMoment, end: LocalMoment } where start < end

pub fn Stretch.length(self) -> Duration { @end.since(@start) }

pub Stretch is Shown {
  fn text(self) -> Text { "{@start} to {@end}" }
}

// `stretches` is the open time that was used to reach `due`, earliest first.
pub data Deadline { due: LocalMoment, stretches: List<Stretch> }

// Why there's no moment to give. A ticket's pauses count as time in which the calendar is closed.
pub type Refusal =
  // Before enough working time has passed, the calendar closes for good, or the ticket is put on
  // hold by a pause that ends at the latest moment.
  | never_opens_again
  // Counting back, there's too little working time since the calendar first opened, or since the
  // end of a pause that starts at the earliest moment.
  | never_open_before
  // There is such a moment, but it's outside the years 0 to 9999.
  | out_of_range

pub Refusal is Shown {
  fn text(self) -> Text {
    match self {
      :never_opens_again => "the calendar will never be open for that much more time"
      :never_open_before => "the calendar was never open for that much time before then"
      :out_of_range => "that much working time reaches outside the years 0 to 9999"
    }
  }
}

// Makes a calendar that's the same every week. Openings may overlap, and come in any order.
pub fn Calendar.weekly(openings: [Opening]) -> Calendar {
  claim every moment: LocalMoment {
    result.is_open(moment) == any opening in openings {
      any weekday in opening.days { opening.hours.include_weekly(weekday, moment.tick) }
    }
  }

  Calendar { timeline: Timeline.repeating(Week.new(hours.weekly_spans(openings))) }
}

pub fn Calendar.always_open() -> Calendar {
  claim every moment: LocalMoment { result.is_open(moment) }

  Calendar { timeline: Timeline.repeating(Week.always_open()) }
}

pub fn Calendar.never_open() -> Calendar {
  claim every moment: LocalMoment { not result.is_open(moment) }

  Calendar { timeline: Timeline.repeating(Week.never_open()) }
}

// Makes a calendar that's open only in these stretches, which may overlap and come in any order.
// Combine it with another for what whole dates can't say, such as a shift that's cut short. A
// stretch that ends at the latest moment has no end, and one from the earliest has no beginning.
pub fn Calendar.open_during(stretches: [Stretch]) -> Calendar {
  claim every moment: LocalMoment {
    result.is_open(moment) == any stretch in stretches {
      stretch.start <= moment and (moment < stretch.end or stretch.end == LocalMoment.latest())
    }
  }

  open =
    stretches.map(stretch => Span { start: stretch.start.as_start(), end: stretch.end.as_end() })
  Calendar { timeline: Timeline.during(open) }
}

// Makes a calendar that opens at `start` and never closes. Combine it with another to change or end
// that one's hours for good. From the earliest moment, it has no beginning either.
pub fn Calendar.open_from(start: LocalMoment) -> Calendar {
  claim every moment: LocalMoment { result.is_open(moment) == (moment >= start) }

  Calendar { timeline: Timeline.during([Span { start: start.as_start(), end: horizon }]) }
}

// Closes each of these dates from midnight to midnight.
pub fn Calendar.with_holidays(self, dates: [Date]) -> Calendar {
  claim every moment: LocalMoment {
    result.is_open(moment) == (@is_open(moment) and not any date in dates { moment.is_on(date) })
  }

  @difference(Calendar { timeline: Timeline.during(hours.holiday_spans(dates)) })
}

// Closes the list's holidays, substitutes and half days in every year. The result holds each of
// them, so it takes as long to combine as if they had all been given to `with_holidays`.
pub fn Calendar.with_holiday_rules(self, holidays: HolidayList) -> Calendar {
  claim every moment: LocalMoment {
    result.is_open(moment) == (@is_open(moment) and not holidays.closes(moment))
  }

  dates = holidays.days_off.map(day => Date.from_day_number(day))
  closed = hours.holiday_spans(dates) + holidays.half_days
  @difference(Calendar { timeline: Timeline.during(closed) })
}

// Gives each of these dates its own hours, in place of all that it had from midnight to midnight.
// Hours that run past midnight are added to the next day's.
pub fn Calendar.with_special_days(self, days: [SpecialDay]) -> Calendar {
  claim every moment: LocalMoment {
    result.is_open(moment)
      == ((any special in days { special.includes(moment.tick) })
        or (@is_open(moment) and not any special in days { moment.is_on(special.date) }))
  }

  special_hours = Calendar { timeline: Timeline.during(hours.special_spans(days)) }
  @with_holidays(days.map(special => special.date)).union(special_hours)
}

// Open when either calendar is, as when two teams cover for each other.
pub fn Calendar.union(self, other: Calendar) -> Calendar {
  claim every moment: LocalMoment {
    result.is_open(moment) == (@is_open(moment) or other.is_open(moment))
  }

  Calendar { timeline: @timeline.combine(other.timeline, :union) }
}

// Open when both calendars are, which gives the hours that two teams share.
pub fn Calendar.intersection(self, other: Calendar) -> Calendar {
  claim every moment: LocalMoment {
    result.is_open(moment) == (@is_open(moment) and other.is_open(moment))
  }

  Calendar { timeline: @timeline.combine(other.timeline, :intersection) }
}

// Open when this calendar is and `other` isn't, as when lunch is taken out of a day.
pub fn Calendar.difference(self, other: Calendar) -> Calendar {
  claim every moment: LocalMoment {
    result.is_open(moment) == (@is_open(moment) and not other.is_open(moment))
  }

  Calendar { timeline: @timeline.combine(other.timeline, :difference) }
}

// With hours of 09:00-17:00, a calendar is open at 09:00 and closed at 17:00.
pub fn Calendar.is_open(self, moment: LocalMoment) -> Bool {
  claim result == @timeline.has(moment.tick)

  @timeline.is_open(moment.tick)
}

// Returns the open time between two moments, which is negative if `to` is the earlier one.
pub fn Calendar.working_time(self, from: LocalMoment, to: LocalMoment) -> Duration {
  claim result.micros() == if from <= to { @open_micros(from, to) } else { -@open_micros(to, from) }

  (@timeline.count_before(to.tick) - @timeline.count_before(from.tick)) * 1us
}

// Returns the earliest moment by which `amount` of working time has passed since `start`. So work
// that just fills a day ends at closing time, and not the next morning. Adding 0s returns `start`,
// and adding a negative amount subtracts. Time in `pauses` doesn't count. They may overlap, and
// come in any order.
pub fn Calendar.add(self, start: LocalMoment, amount: Duration, pauses: [Pause] = []) -> LocalMoment
    fails Refusal {
  claim never panics
  claim terminates
  claim if amount > 0s {
    fails == (@running_micros(start, LocalMoment.latest(), pauses) < amount.micros())
  }

  claim if amount < 0s {
    fails == (@running_micros(LocalMoment.earliest(), start, pauses) < -amount.micros())
  }

  claim if amount == 0s { succeeds and result == start }
  claim if succeeds and amount > 0s { @running_micros(start, result, pauses) == amount.micros() }
  claim if succeeds and amount < 0s { @running_micros(result, start, pauses) == -amount.micros() }
  claim if succeeds and pauses.is_empty() { @working_time(start, result) == amount }
  claim if fails reason { reason == @true_reason(start, amount.micros(), pauses) }

  if amount > 0s { return @count_forward(start, amount.micros(), pauses) }
  if amount < 0s { return @count_back(start, -amount.micros(), pauses) }
  start
}

// Returns the latest moment that leaves `amount` of working time before `end`. Subtracting 0s
// returns `end`, and subtracting a negative amount adds.
pub fn Calendar.subtract(self, end: LocalMoment, amount: Duration) -> LocalMoment fails Refusal {
  claim never panics
  claim terminates
  claim if amount > 0s {
    fails == (@open_micros(LocalMoment.earliest(), end) < amount.micros())
  }

  claim if amount < 0s {
    fails == (@open_micros(end, LocalMoment.latest()) < -amount.micros())
  }

  claim if amount == 0s { succeeds and result == end }
  claim if succeeds { @working_time(result, end) == amount }
  claim if fails reason { reason == @true_reason(end, -amount.micros(), []) }

  @add(end, -amount)
}

// Returns what `add` does, along with the open stretches that it consumed, which leave out paused
// time. Listing them takes time and memory for each one, so use `add` if only the moment matters.
pub fn Calendar.deadline(
  self,
  start: LocalMoment,
  amount: Duration,
  pauses: [Pause] = [],
) -> Deadline fails Refusal {
  claim terminates
  claim succeeds == (@add(start, amount, pauses) returns _)
  claim if fails reason { reason == @true_reason(start, amount.micros(), pauses) }
  claim if succeeds {
    result.due == @add(start, amount, pauses)
      and result.stretches
        == @running_stretches(min(start, result.due), max(start, result.due), pauses)
  }

  claim if succeeds and pauses.is_empty() {
    result.stretches == @open_stretches(min(start, result.due), max(start, result.due))
  }

  claim if succeeds {
    result.stretches.sum(stretch => stretch.length().micros()) == amount.micros().abs()
  }

  due = @add(start, amount, pauses)
  Deadline { due, stretches: @running_stretches(min(start, due), max(start, due), pauses) }
}

// Lists the open time from `from` up to `to`, earliest first. A stretch ends only where the
// calendar closes or the period does, and not at midnight. There's none if `to` isn't later.
pub fn Calendar.open_stretches(self, from: LocalMoment, to: LocalMoment) -> List<Stretch> {
  claim every i in 1..result.size { result[i - 1].end < result[i].start }
  claim every moment: LocalMoment {
    (any stretch in result { stretch.start <= moment < stretch.end })
      == (from <= moment < to and @is_open(moment))
  }

  claim result.sum(stretch => stretch.length().micros()) == @open_micros(from, to)

  @running_stretches(from, to, [])
}

// Lists the time in which a ticket's clock runs, which is the open time that's in no pause.
fn Calendar.running_stretches(
  self,
  from: LocalMoment,
  to: LocalMoment,
  pauses: [Pause],
) -> List<Stretch> {
  claim every i in 1..result.size { result[i - 1].end < result[i].start }
  claim every moment: LocalMoment {
    (any stretch in result { stretch.start <= moment < stretch.end })
      == (from <= moment < to and @is_open(moment) and not is_paused(pauses, moment.tick))
  }

  claim result.sum(stretch => stretch.length().micros()) == @running_micros(from, to, pauses)

  paused.open_spans(@timeline, paused_spans(pauses), from.tick, to.tick).map(span => Stretch {
    start: LocalMoment.at_tick(span.start),
    end: LocalMoment.at_tick(span.end),
  })
}

// The size of a Duration that isn't 0s.
type Micros = Int where 0 < it <= 1 << 60

// Finds the last tick that the work uses, by counting the ticks that run before it.
fn Calendar.count_forward(self, start: LocalMoment, micros: Micros, pauses: [Pause]) -> LocalMoment
    fails Refusal {
  claim fails == (@running_micros(start, LocalMoment.latest(), pauses) < micros)
  claim if fails reason { reason == @true_reason(start, micros, pauses) }
  claim if succeeds {
    start < result
      and @running_micros(start, result, pauses) == micros
      and @timeline.has(result.tick - 1)
      and not is_paused(pauses, result.tick - 1)
  }

  stopped = paused_spans(pauses)
  count = paused.count_before(@timeline, stopped, start.tick) + micros - 1
  proof @reason_ahead(start, micros, pauses, stopped)
  last_used = paused.nth_open(@timeline, stopped, count) else {
    fail if paused.runs_forever(@timeline, stopped) { :out_of_range } else { :never_opens_again }
  }

  proof @answer_ahead(start, micros, pauses, stopped, last_used)
  due = LocalTick.of(last_used + 1) else fail :out_of_range
  LocalMoment.at_tick(due)
}

// Finds the first tick that the work uses. The count is negative if that would be before tick 0.
fn Calendar.count_back(self, end: LocalMoment, micros: Micros, pauses: [Pause]) -> LocalMoment
    fails Refusal {
  claim fails == (@running_micros(LocalMoment.earliest(), end, pauses) < micros)
  claim if fails reason { reason == @true_reason(end, -micros, pauses) }
  claim if succeeds {
    result < end
      and @running_micros(result, end, pauses) == micros
      and @is_open(result)
      and not is_paused(pauses, result.tick)
  }

  stopped = paused_spans(pauses)
  count = paused.count_before(@timeline, stopped, end.tick) - micros
  proof @reason_behind(end, micros, pauses, stopped)
  found = if count < 0 { none } else { paused.nth_open(@timeline, stopped, count) }
  first_used = found else {
    fail if paused.has_always_run(@timeline, stopped) { :out_of_range } else { :never_open_before }
  }

  proof @answer_behind(end, micros, pauses, stopped, first_used)
  start = LocalTick.of(first_used) else fail :out_of_range
  LocalMoment.at_tick(start)
}
