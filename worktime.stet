// Calendars of open hours, and arithmetic on the working time in them.

pub module

must not panic

import ./core/spans { Span }
import ./core/ticks { Tick, day, horizon, week }
import ./core/timeline { Timeline }
import ./core/week as weeks { Week }
import ./hours
import ./local_moment

pub type LocalMoment = local_moment.LocalMoment
pub type Weekday = hours.Weekday
pub type Hours = hours.Hours
pub type Opening = hours.Opening
pub type InvalidHours = hours.InvalidHours

pub const monday_to_friday: List<Weekday> = [:monday, :tuesday, :wednesday, :thursday, :friday]

// Says which moments are open. A calendar never changes: its methods return new ones.
pub type Calendar { timeline: Timeline }

// What working time means in the claims: each open microsecond from `from` up to `to`, counted.
pub spec fn Calendar.open_micros(self, from: LocalMoment, to: LocalMoment) -> Int {
  @timeline.open_ticks(from.tick, to.tick)
}

// Makes a calendar that's the same every week. Openings may overlap, and come in any order.
pub fn Calendar.weekly(openings: [Opening]) -> Calendar {
  claim every moment: LocalMoment {
    result.is_open(moment) == any opening in openings {
      any weekday in opening.days { opening.hours.include_weekly(weekday, moment.tick) }
    }
  }

  Calendar { timeline: Timeline.repeating(Week.new(hours.weekly_spans(openings))) }
}

pub fn Calendar.always_open() -> Calendar {
  claim every moment: LocalMoment { result.is_open(moment) }

  Calendar { timeline: Timeline.repeating(Week.new([Span { start: 0, end: week }])) }
}

pub fn Calendar.never_open() -> Calendar {
  claim every moment: LocalMoment { not result.is_open(moment) }

  Calendar { timeline: Timeline.repeating(Week.new([])) }
}

// With hours of 09:00-17:00, a calendar is open at 09:00 and closed at 17:00.
pub fn Calendar.is_open(self, moment: LocalMoment) -> Bool {
  claim result == @timeline.has(moment.tick)

  @timeline.is_open(moment.tick)
}

// Returns the open time between two moments, which is negative if `to` is the earlier one.
pub fn Calendar.working_time(self, from: LocalMoment, to: LocalMoment) -> Duration {
  claim result.micros() == if from <= to { @open_micros(from, to) } else { -@open_micros(to, from) }

  (@timeline.count_before(to.tick) - @timeline.count_before(from.tick)) * 1us
}
