// The words that describe when a calendar is open.

import time { Date, TimeOfDay }
import ./core/spans { Span, covers }
import ./core/ticks { day, week }
import ./local_moment { LocalMoment }

pub type Weekday = monday | tuesday | wednesday | thursday | friday | saturday | sunday

type SinceMidnight = Int where 0 <= it < day
type Length = Int where 0 < it <= day

// One unbroken run of open hours, which starts on some day and may end on the next.
pub type Hours { internal readonly opens: SinceMidnight, internal readonly length: Length }

pub Hours is Equal

// The same hours on each of these days, every week. A night shift is listed under the day on which
// it starts.
pub data Opening { days: List<Weekday>, hours: Hours }

// A date with hours of its own. With none, it's closed, unless a special night runs into it.
pub data SpecialDay { date: Date, hours: List<Hours> }

pub type InvalidHours = unreadable(Text) | same_times(TimeOfDay)

pub InvalidHours is Shown {
  fn text(self) -> Text {
    match self {
      :unreadable(text) => "can't read \"{text}\" as hours, such as 09:00-17:00"
      :same_times(at) => "hours open and close at {at}; for a whole day, write 00:00-24:00"
    }
  }
}

pub fn Hours.all_day() -> Hours { Hours { opens: 0, length: day } }

// If `closes` is earlier than `opens`, it's on the next day. Equal times are refused, because some
// people mean a whole day by them and others mean closed.
pub fn Hours.of(opens: TimeOfDay, closes: TimeOfDay) -> Hours fails InvalidHours {
  claim fails == (opens == closes)
  claim if succeeds {
    result.opens == ticks_of(opens) and (result.opens + result.length) % day == ticks_of(closes)
  }

  start = ticks_of(opens)
  end = ticks_of(closes)
  if start == end { fail :same_times(opens) }
  Hours { opens: start, length: if start < end { end - start } else { end + day - start } }
}

// Reads hours such as "09:00-17:00", "22:00-06:00" or "00:00-24:00". A time may have seconds.
pub fn Hours.parse(text: Str) -> Hours fails InvalidHours {
  (first, rest) = text.cut('-')
  opens = TimeOfDay.parse(first.trim()) else fail :unreadable(text)
  second = rest?.trim() else fail :unreadable(text)
  if second is "24:00" | "24:00:00" {
    return Hours { opens: ticks_of(opens), length: day - ticks_of(opens) }
  }

  closes = TimeOfDay.parse(second) else fail :unreadable(text)
  Hours.of(opens, closes)
}

fn ticks_of(time_of_day: TimeOfDay) -> SinceMidnight { time_of_day.ms_since_midnight() * 1000 }

// Whether `tick` is less than the length of these hours after their latest opening on `weekday`.
internal spec fn Hours.include_weekly(self, weekday: Weekday, tick: Int) -> Bool {
  (tick - Int(weekday) * day - @opens).floor_mod(week) < @length
}

// Lays the openings out in the first week.
internal fn weekly_spans(openings: [Opening]) -> List<Span> {
  claim every span in result { span.end <= week }
  claim every place in 0..week {
    covers(result, place) == any opening in openings {
      any weekday in opening.days { opening.hours.include_weekly(weekday, place) }
    }
  }

  openings.flat_map(
    opening => opening.days.flat_map(weekday => opening.hours.spans_in_week(weekday))
  )
}

// The end of Sunday's night shift wraps around to the start of the week.
fn Hours.spans_in_week(self, weekday: Weekday) -> List<Span> {
  claim every span in result { span.end <= week }
  claim every place in 0..week { covers(result, place) == @include_weekly(weekday, place) }

  start = Int(weekday) * day + @opens
  end = start + @length
  if end <= week { return [Span { start, end }] }
  [Span { start, end: week }, Span { start: 0, end: end - week }]
}

internal fn holiday_spans(dates: [Date]) -> List<Span> {
  claim every moment: LocalMoment {
    covers(result, moment.tick) == any date in dates { moment.is_on(date) }
  }

  dates.map(date => Hours.all_day().span_on(date))
}

internal spec fn SpecialDay.includes(self, tick: Int) -> Bool {
  any hours in @hours {
    0 <= tick - LocalMoment.start_of(@date).tick - hours.opens < hours.length
  }
}

internal fn special_spans(days: [SpecialDay]) -> List<Span> {
  claim every tick: Int {
    covers(result, tick) == any special in days { special.includes(tick) }
  }

  days.flat_map(special => special.hours.map(hours => hours.span_on(special.date)))
}

fn Hours.span_on(self, date: Date) -> Span {
  start = LocalMoment.start_of(date).tick + @opens
  Span { start, end: start + @length }
}
