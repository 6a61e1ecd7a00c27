// Checks that an answer comes as quickly centuries away as tomorrow, whatever the calendar holds.
//
// Each job is compared with a near deadline on a plain calendar, timed on the same machine.
// Binary searches make a job a few times slower than that, and a walk makes it hundreds of times
// slower. Making a calendar from twenty holiday rules, and a queue of paused tickets, are judged by
// the clock, as each has a limit.

import time { TimeOfDay }
import worktime {
  Calendar, HolidayList, HolidayRule, Hours, LocalMoment, Opening, Pause, Refusal, SpecialDay,
  Weekday,
}
import /tests/helpers { at, england }
import /tests/timing { best_of, check_limit, print_time }

const max_slowdown = 40
const rounds = 9
const calls_per_round = 1000

fn best_round(job: Str, is_right: fn(Duration) -> Bool fails Refusal) -> Duration {
  best_of(rounds, job, () => {
    started = Clock.monotonic()
    for i in 1..=calls_per_round {
      if not is_right(i * 1ms) { return false }

      // A round should take a millisecond or so, and one that walks could take hours.
      if i % 10 == 0 and Clock.monotonic() - started > 1s { break }
    }

    true
  })
}

// A slowdown is rounded down, so the first that's too much is one more than the maximum.
fn check_slowdown(job: Str, usual: Duration, is_right: fn(Duration) -> Bool fails Refusal) {
  took = best_round(job, is_right)
  Console.print("{took / usual} times the usual: {job}")
  check_limit(job, took, usual * (max_slowdown + 1))
}

// Asks `add`, `subtract`, `working_time` and `is_open` about one deadline.
fn answers_agree(calendar: Calendar, start: LocalMoment, amount: Duration) -> Bool {
  due = calendar.add(start, amount)
  began = calendar.subtract(due, amount)
  calendar.is_open(began) and calendar.working_time(began, due) == amount
}

// Open for the first second of every two, which makes 302,400 stretches in a week.
fn every_other_second() -> Calendar {
  var openings = List<Opening>()
  for second in 0..24 * 3600 by 2 {
    opens = TimeOfDay.from_ms_since_midnight(second * 1000)
    openings.push(Opening { days: Weekday.all, hours: Hours.of(opens, opens.plus(1s)) })
  }

  Calendar.weekly(openings)
}

fn made_from_twenty_rules(name: Str, usual: Calendar, weekend: [Weekday]) -> Calendar {
  job = "making a calendar with {name}"
  var calendar = usual
  took = best_of(3, job, () => {
    var rules = List<HolidayRule>()
    for i in 0..20 {
      rules.push(HolidayRule(:easter, :next_free_substitute, moved_by: 17 * i - 70))
    }

    calendar = usual.with_holiday_rules(HolidayList(rules, weekend))
    true
  })

  print_time(job, took)
  check_limit(job, took, 1s)
  calendar
}

data Ticket { received: LocalMoment, pauses: List<Pause> }

// Its three pauses are out of order. Each lasts an hour, and all come before eight hours are up.
fn paused_ticket(desk: Calendar, received: LocalMoment) -> Ticket {
  pauses = [5h, 1h, 3h].map(worked => Pause {
    start: desk.add(received, worked),
    end: desk.add(received, worked + 1h),
  })

  Ticket { received, pauses }
}

// The tickets come in `gap` apart, and are shuffled.
fn check_queue(name: Str, desk: Calendar, gap: Duration) {
  var queue = List<Ticket>()
  for i in 0..100_000 {
    received = at("2027-01-04 09:00").plus(i * 7919 % 100_000 * gap) else panic("too late")
    queue.push(paused_ticket(desk, received))
  }

  expected = queue.map(ticket => desk.add(ticket.received, 11h))
  job = "100,000 tickets with three pauses each, in {name}"
  took = best_of(3, job, () => {
    queue.map(ticket => desk.add(ticket.received, 8h, ticket.pauses)) == expected
  })

  print_time(job, took)
  check_limit(job, took, 1s)
}

fn main() {
  first = LocalMoment.earliest()
  office = helpers.office()
  usual = best_round("the usual", extra => answers_agree(office, first, 40h + extra))

  tuesdays = first.date().through(LocalMoment.latest().date()).filter(date => date.weekday() == 2)
  calendars = [
    ("office hours", office),
    ("521,775 holidays", office.with_holidays(tuesdays)),
    ("302,400 stretches a week", every_other_second()),
    ("twenty rules", made_from_twenty_rules("twenty rules", office, [:saturday, :sunday])),
  ]

  // With one working day a week, nearly every holiday has a substitute, and they queue.
  _ = made_from_twenty_rules("a six-day weekend", office, Weekday.all[1..])

  // A walk could start from either end, of all time or of a week.
  for (name, calendar) in calendars {
    for start in [at("0000-01-03 00:00"), at("5000-01-02 12:00"), at("9999-12-26 20:00")] {
      check_slowdown(
        "{name}, an hour from {start}",
        usual,
        extra => answers_agree(calendar, start, 1h + extra),
      )
    }

    far = calendar.working_time(first, at("9000-01-01 00:00"))
    check_slowdown(
      "{name}, 9,000 years away",
      usual,
      extra => answers_agree(calendar, first, far + extra),
    )
  }

  // These deadlines have one stretch each, so listing it is no excuse for passing each holiday.
  usual_list =
    best_round("the usual list", extra => office.deadline(first, extra).stretches.size == 1)
  on_tuesdays = Calendar.weekly([Opening { days: [:tuesday], hours: Hours.all_day() }])
  shut = on_tuesdays.with_holidays(tuesdays[..tuesdays.size - 1])
  check_slowdown("a stretch after 521,774 holidays", usual_list, extra => {
    shut.deadline(first, 8h + extra).stretches.size == 1
  })

  unbroken = Calendar.always_open()
    .difference(on_tuesdays)
    .with_special_days(tuesdays.map(date => SpecialDay { date, hours: [Hours.all_day()] }))
  check_slowdown("a stretch through 500,000 special days", usual_list, extra => {
    unbroken.deadline(first, 500_000 * 168h + extra).stretches.size == 1
  })

  // Nor is it an excuse for passing each week, where no holiday cuts the weeks up.
  opens_late = office.intersection(Calendar.open_from(at("9000-01-01 00:00")))
  check_slowdown("a stretch after 9,000 closed years", usual_list, extra => {
    opens_late.deadline(first, 1h + extra).stretches.size == 1
  })

  never_shut = office.union(Calendar.always_open().difference(office))
  check_slowdown("a stretch through 500,000 open weeks", usual_list, extra => {
    never_shut.deadline(first, 500_000 * 168h + extra).stretches.size == 1
  })

  // Nor for passing the stretches and holidays inside a pause.
  desk = office.with_holiday_rules(england())
  long_pause = [Pause { start: first, end: at("9000-01-01 00:00") }]
  check_slowdown("a stretch after a pause of 9,000 years", usual_list, extra => {
    desk.deadline(first, 1h + extra, long_pause).stretches.size == 1
  })

  check_queue("England, over a year", desk, 5m)
  check_queue("England, over 7,900 years", desk, 693h)
}
