// The days off that a list of holiday rules gives, in all of the years 0 to 9999.

import time { Date, DayNumber, TimeOfDay }
import ./core/spans { Span }
import ./core/ticks
import ./holiday_rule { HolidayRule, InvalidHolidays, Observance }
import ./hours { Weekday }
import ./local_moment { LocalMoment }

const last_day: DayNumber = 2_932_896  // December 31, 9999.

// Every year is worked out once, when the list is made, so no answer depends on what's asked for.
// `half_days` has the closed part of each.
pub type HolidayList { days_off: List<DayNumber>, internal readonly half_days: List<Span> }

// The rules may come in any order, and be repeated. `weekend` only says which holidays get a
// substitute and where that can go. It closes nothing itself.
pub fn HolidayList.new(
  rules: [HolidayRule],
  weekend: [Weekday] = [:saturday, :sunday],
) -> HolidayList fails InvalidHolidays {
  if Weekday.all.all(weekday => weekend.has(weekday)) { fail :seven_day_weekend }

  holidays = days_of(rules.filter(rule => rule.observance is not :half_day_from(_)))
  nearest = owed(rules, weekend, :nearest_substitute).filter_map(day => nearest_to(day, weekend))
  taken = holidays + nearest
  next_free = place_next_free(owed(rules, weekend, :next_free_substitute), weekend, Set.of(taken))
  HolidayList { days_off: in_order(taken + next_free), half_days: rules.flat_map(half_day_spans) }
}

// Lists the holidays and substitutes from one date to another, both included, in order and each
// once. A date that's only a half day is left out.
pub fn HolidayList.dates(self, from: Date, to: Date) -> List<Date> {
  start = @days_off.partition_point(day => day < from.day_number())
  end = @days_off.partition_point(day => day <= to.day_number())
  if end < start { return [] }
  @days_off[start..end].map(day => Date.from_day_number(day))
}

fn days_of(rules: [HolidayRule]) -> List<DayNumber> {
  in_order(rules.flat_map(rule => rule.days()))
}

fn half_day_spans(rule: HolidayRule) -> List<Span> {
  :half_day_from(from) = rule.observance else return []
  rule.days().map(day => until_midnight(Date.from_day_number(day), from))
}

fn until_midnight(date: Date, from: TimeOfDay) -> Span {
  Span { start: LocalMoment.of(date, from).tick, end: LocalMoment.start_of(date).tick + ticks.day }
}

// The holidays that are owed this kind of substitute, earliest first.
fn owed(rules: [HolidayRule], weekend: [Weekday], kind: Observance) -> List<DayNumber> {
  days_of(rules.filter(rule => rule.observance == kind)).filter(day => is_weekend(day, weekend))
}

// This also answers for a day just outside the years 0 to 9999. Day 0 is a Thursday.
fn is_weekend(day: Int, weekend: [Weekday]) -> Bool {
  weekend.any(weekday => Int(weekday) == (day.floor_mod(7) + 3) % 7)
}

// Returns none if the closest day is outside the years 0 to 9999, and not the second closest.
fn nearest_to(holiday: DayNumber, weekend: [Weekday]) -> DayNumber? {
  offset = try [1, -1, 2, -2, 3, -3].first_where(days => not is_weekend(holiday + days, weekend))
  DayNumber.of(holiday + offset)
}

// Gives each holiday its substitute in turn, until the year 9999 has no more free days. Substitutes
// can queue for centuries, so a search starts after the last one placed, and no day is tried twice.
fn place_next_free(
  holidays: [DayNumber],
  weekend: [Weekday],
  taken: Set<DayNumber>,
) -> List<DayNumber> {
  var placed = List<DayNumber>()
  for holiday in holidays {
    after = if placed.last() is some(latest) { max(latest, holiday) } else { holiday }
    substitute = first_free_after(after, weekend, taken) else break
    placed.push(substitute)
  }

  placed
}

fn first_free_after(day: DayNumber, weekend: [Weekday], taken: Set<DayNumber>) -> DayNumber? {
  for later in day + 1..last_day + 1 {
    if not is_weekend(later, weekend) and not taken.has(later) { return later }
  }

  none
}

// Sorts the days, and keeps each once.
fn in_order(take days: List<DayNumber>) -> List<DayNumber> {
  days.sort()
  days.dedup()
  days
}
