// The days off that a list of holiday rules gives, in all of the years 0 to 9999.

import time { Date, DayNumber, TimeOfDay }
import ./core/spans { Span, covers }
import ./core/ticks
import ./holiday_rule { HolidayRule, InvalidHolidays, Observance }
import ./holiday_terms {
  are_in_order, are_placed, is_free, is_holiday, is_in_half_day, is_nearest, is_nearest_substitute,
  is_owed, is_weekend_day,
}
import ./hours { Weekday }
import ./local_moment { LocalMoment }

const last_day: DayNumber = 2_932_896  // December 31, 9999.

// Every year is worked out once, when the list is made, so no answer depends on what's asked for.
pub type HolidayList {
  internal readonly days_off: List<DayNumber>,
  internal readonly half_days: List<Span>,  // The closed part of each.

  // For the claims: the holidays that are owed a next-free substitute, and those substitutes.
  internal readonly owed: ProofOnly<List<DayNumber>>,
  internal readonly next_free: ProofOnly<List<DayNumber>>,
}
  claim are_in_order(@days_off)
  claim every span in @half_days {
    LocalMoment.earliest().tick <= span.start and span.end <= LocalMoment.latest().tick + 1
  }

internal spec fn HolidayList.closes(self, moment: LocalMoment) -> Bool {
  covers(@half_days, moment.tick)
    or any day in @days_off { moment.is_on(Date.from_day_number(day)) }
}

// The rules may come in any order, and be repeated. `weekend` only says which holidays get a
// substitute and where that can go. It closes nothing itself.
pub fn HolidayList.new(
  rules: [HolidayRule],
  weekend: [Weekday] = [:saturday, :sunday],
) -> HolidayList fails InvalidHolidays {
  claim fails == every weekday: Weekday { weekend.has(weekday) }
  claim if succeeds {
    every day: DayNumber {
      result.days_off.has(day)
        == (is_holiday(rules, day)
          or is_nearest_substitute(rules, weekend, day)
          or result.next_free.has(day))
    }
  }

  claim if succeeds {
    are_in_order(result.owed) and every day: DayNumber {
      result.owed.has(day) == is_owed(rules, weekend, :next_free_substitute, day)
    }
  }

  claim if succeeds {
    are_placed(result.owed, result.next_free, day => is_free(rules, weekend, day))
  }

  claim if succeeds {
    every moment: LocalMoment {
      covers(result.half_days, moment.tick) == any rule in rules { is_in_half_day(rule, moment) }
    }
  }

  if Weekday.all.all(weekday => weekend.has(weekday)) { fail :seven_day_weekend }

  taken = whole_days(rules) + nearest_substitutes(rules, weekend)
  holidays = owed(rules, weekend, :next_free_substitute)
  next_free = place_next_free(holidays, weekend, Set.of(taken))
  HolidayList {
    owed: proof_only(holidays),
    next_free: proof_only(next_free),
    days_off: in_order(taken + next_free),
    half_days: rules.flat_map(half_day_spans),
  }
}

// Lists the holidays and substitutes from one date to another, both included, in order and each
// once. A date that's only a half day is left out.
pub fn HolidayList.dates(self, from: Date, to: Date) -> List<Date> {
  claim every i in 1..result.size { result[i - 1] < result[i] }
  claim every date: Date {
    result.has(date) == (from <= date <= to and @days_off.has(date.day_number()))
  }

  start = @days_off.partition_point(day => day < from.day_number())
  end = @days_off.partition_point(day => day <= to.day_number())
  if end < start { return [] }
  @days_off[start..end].map(day => Date.from_day_number(day))
}

fn whole_days(rules: [HolidayRule]) -> List<DayNumber> {
  claim every day: DayNumber { result.has(day) == is_holiday(rules, day) }

  days_of(rules.filter(rule => rule.observance is not :half_day_from(_)))
}

fn days_of(rules: [HolidayRule]) -> List<DayNumber> {
  claim are_in_order(result)
  claim every day: DayNumber {
    result.has(day) == any rule in rules { rule.falls_on(day) }
  }

  in_order(rules.flat_map(rule => rule.days()))
}

fn half_day_spans(rule: HolidayRule) -> List<Span> {
  claim every moment: LocalMoment { covers(result, moment.tick) == is_in_half_day(rule, moment) }
  claim every span in result {
    LocalMoment.earliest().tick <= span.start and span.end <= LocalMoment.latest().tick + 1
  }

  :half_day_from(from) = rule.observance else return []
  rule.days().map(day => until_midnight(Date.from_day_number(day), from))
}

fn until_midnight(date: Date, from: TimeOfDay) -> Span {
  Span { start: LocalMoment.of(date, from).tick, end: LocalMoment.start_of(date).tick + ticks.day }
}

// The holidays that are owed this kind of substitute, earliest first.
fn owed(rules: [HolidayRule], weekend: [Weekday], kind: Observance) -> List<DayNumber> {
  claim are_in_order(result)
  claim every day: DayNumber { result.has(day) == is_owed(rules, weekend, kind, day) }

  days_of(rules.filter(rule => rule.observance == kind)).filter(day => is_weekend(day, weekend))
}

// This also answers for a day just outside the years 0 to 9999. Day 0 is a Thursday.
fn is_weekend(day: Int, weekend: [Weekday]) -> Bool {
  claim result == is_weekend_day(weekend, day)

  weekend.any(weekday => Int(weekday) == (day.floor_mod(7) + 3) % 7)
}

fn nearest_substitutes(rules: [HolidayRule], weekend: [Weekday]) -> List<DayNumber> {
  claim every day: DayNumber {
    result.has(day) == is_nearest_substitute(rules, weekend, day)
  }

  owed(rules, weekend, :nearest_substitute).filter_map(day => nearest_to(day, weekend))
}

// Returns none if the closest day is outside the years 0 to 9999, and not the second closest.
fn nearest_to(holiday: DayNumber, weekend: [Weekday]) -> DayNumber? {
  claim if is_weekend_day(weekend, holiday) {
    every day: DayNumber { (result == day) == is_nearest(weekend, holiday, day) }
  }

  offset = try [1, -1, 2, -2, 3, -3].first_where(days => not is_weekend(holiday + days, weekend))
  DayNumber.of(holiday + offset)
}

// Gives each holiday its substitute in turn, until the year 9999 has no more free days. Substitutes
// can queue for centuries, so a search starts after the last one placed, and no day is tried twice.
fn place_next_free(
  holidays: [DayNumber],
  weekend: [Weekday],
  taken: Set<DayNumber>,
) -> List<DayNumber> {
  proved require are_in_order(holidays)

  claim are_placed(holidays, result, day => not is_weekend_day(weekend, day) and not taken.has(day))

  var placed = List<DayNumber>()
  for holiday in holidays {
    // Earlier holidays have taken every free day between this one and the latest substitute.
    after = if placed.last() is some(latest) { max(latest, holiday) } else { holiday }
    substitute = first_free_after(after, weekend, taken) else break
    placed.push(substitute)
  }

  placed
}

fn first_free_after(day: DayNumber, weekend: [Weekday], taken: Set<DayNumber>) -> DayNumber? {
  claim if result is some(free) {
    day < free and not is_weekend_day(weekend, free) and not taken.has(free)
  }

  claim every later in day + 1..(result else last_day + 1) {
    is_weekend_day(weekend, later) or taken.has(later)
  }

  for later in day + 1..last_day + 1 {
    if not is_weekend(later, weekend) and not taken.has(later) { return later }
  }

  none
}

// Sorts the days, and keeps each once.
fn in_order(take days: List<DayNumber>) -> List<DayNumber> {
  claim are_in_order(result)
  claim every day: DayNumber { result.has(day) == (old days).has(day) }

  days.sort()
  days.dedup()
  days
}
