// Moments on the local clock.

import time { Date, TimeOfDay }
import ./core/ticks { Tick, day, horizon, week }

// January 1 of the year 0 is a Saturday. The ticks start a whole week before that week does.
const first_tick = 12 * day
const epoch_tick = first_tick - time.min_millis * 1000
const last_tick = epoch_tick + time.max_millis * 1000 + 999

internal type LocalTick = Int where first_tick <= it <= last_tick

// What the local clock shows, to the microsecond, in the years 0 to 9999. It isn't a Moment, so
// that a time in UTC, such as Clock.now(), can't be mistaken for a local one.
pub type LocalMoment { internal readonly tick: LocalTick }

pub LocalMoment is Equal, Ordered

internal fn LocalMoment.at_tick(tick: LocalTick) -> LocalMoment { LocalMoment { tick } }

// The start of the year 0.
pub fn LocalMoment.earliest() -> LocalMoment { LocalMoment { tick: first_tick } }

// The last microsecond of the year 9999.
pub fn LocalMoment.latest() -> LocalMoment { LocalMoment { tick: last_tick } }

// Only these two functions decide what has no beginning or no end. The rest of the code sees a span
// from tick 0, or up to the horizon.

// What starts at the earliest moment has no beginning.
internal fn LocalMoment.as_start(self) -> Tick {
  if @tick == first_tick { 0 } else { @tick }
}

// What ends at the latest moment has no end, and so takes in that moment too.
internal fn LocalMoment.as_end(self) -> Tick {
  if @tick == last_tick { horizon } else { @tick }
}

pub fn LocalMoment.of(date: Date, time_of_day: TimeOfDay) -> LocalMoment {
  claim result.as_utc() == date.at(time_of_day)
  claim result.is_on(date)
  claim result.time() == time_of_day
  claim result.date() == date

  midnight = epoch_tick + date.day_number() * day
  LocalMoment { tick: midnight + time_of_day.ms_since_midnight() * 1000 }
}

pub fn LocalMoment.start_of(date: Date) -> LocalMoment {
  claim result.as_utc() == date.start_of_day()
  claim result.tick % week == (date.weekday() - 1) * day

  LocalMoment { tick: epoch_tick + date.day_number() * day }
}

// Reads a moment such as "2027-01-08T16:30" or "2027-01-08 16:30:15.25". Text with a zone or an
// offset gives none, since it may be a reading of some other clock.
pub fn LocalMoment.parse(text: Str) -> LocalMoment? {
  seconds = if text.size == "2027-01-08T16:30".size { ":00" } else { "" }
  as_utc = try time.parse("{text}{seconds}Z")
  tick = epoch_tick + as_utc.micros()

  // std reads 23:59:60.5 as 00:00:00.5, which would put it after readings that came later.
  is_leap_second = text.contains(":60")
  LocalMoment { tick: try LocalTick.of(if is_leap_second { tick - tick % day } else { tick }) }
}

pub fn LocalMoment.date(self) -> Date { time.date(@as_utc()) }

// The moment is less than a day after the midnight that begins `date`.
pub spec fn LocalMoment.is_on(self, date: Date) -> Bool {
  0 <= @tick - LocalMoment.start_of(date).tick < day
}

// A TimeOfDay has whole milliseconds, so anything finer is dropped.
pub fn LocalMoment.time(self) -> TimeOfDay { time.time_of_day(@as_utc()) }

// Moves by time on the clock, open or not. Returns none outside the years 0 to 9999.
pub fn LocalMoment.plus(self, elapsed: Duration) -> LocalMoment? {
  claim (result is not none)
    == (LocalMoment.earliest().since(self) <= elapsed <= LocalMoment.latest().since(self))
  claim if result is some(moved) { moved.since(self) == elapsed }

  LocalMoment { tick: try LocalTick.of(@tick + elapsed.micros()) }
}

// Returns the time on the clock since `earlier`, open or not.
pub fn LocalMoment.since(self, earlier: LocalMoment) -> Duration {
  claim result == @as_utc() - earlier.as_utc()

  (@tick - earlier.tick) * 1us
}

// The instant at which a clock in UTC shows the same, for std's calendar arithmetic.
fn LocalMoment.as_utc(self) -> Moment { Moment.epoch() + (@tick - epoch_tick) * 1us }

pub LocalMoment is Shown {
  fn text(self) -> Text {
    full = time.format(@as_utc())
    full.strip_suffix(":00.000Z") else full.strip_suffix(".000Z") else full.trim_suffix("Z")
  }
}

pub LocalMoment is FromText {
  misfit = "must be a local date and time, such as 2027-01-08T16:30"

  fn read(text: Str) -> LocalMoment? { LocalMoment.parse(text) }
}
