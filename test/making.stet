// Checks the limits on the time and memory that it takes to make calendars, and their answers.

import random
import time { Date, TimeOfDay }
import unix { Process }
import worktime { Calendar, Hours, InvalidHours, Opening, Refusal, monday_to_friday }
import /tests/helpers { at, during, england }
import /tests/timing { WrongAnswer, best_of, check_limit, print_time }

data TooLarge { job: Text, megabytes: Int }

fn days_into_2027(days: Int) -> Date { Date.of(2027, 1, 1)?.plus_days(days) else panic("too late") }

// A job that's too slow gets one more try.
fn check_takes_under(
  job: Str,
  limit: Duration,
  is_right: fn() -> Bool fails Refusal | InvalidHours,
) {
  took = best_of(2, job, is_right, good_enough: limit)
  print_time(job, took)
  check_limit(job, took, limit)
}

fn peak_megabytes() -> Int {
  :ok(_, _, bytes) = Process.resource_usage() else panic("can't read the peak of memory")
  bytes / 1_000_000
}

// This goes by the whole program's peak of memory, so it has to be the first job.
fn check_cut_calendar(office: Calendar) {
  cut = office.with_holiday_rules(england())
    .intersection(during(at("2027-01-01T00:00"), at("2030-01-01T00:00")))

  // Everyone has 24 days of their own before December 2028, and the 27th of that month.
  job = "200 calendars with 25 days of leave, made from three years of England's"
  var staff = List<Calendar>()
  for person in 0..200 {
    var leave: List<Date> = [at("2028-12-27T00:00").date()]
    for i in 0..24 { leave.push(days_into_2027(person + 20 * i)) }
    staff.push(cut.with_holidays(leave))
  }

  megabytes = peak_megabytes()
  Console.print("{megabytes} MB at the peak: {job}")
  if megabytes >= 50 { fail TooLarge { job, megabytes } }
  for calendar in staff {
    if calendar.add(at("2028-12-22T15:30"), 8h) != at("2028-12-28T15:30") {
      fail WrongAnswer { job }
    }
  }

  saturday = during(at("2027-01-09T10:00"), at("2027-01-09T12:00"))
  check_takes_under("1,000 unions with three years of England's calendar", 200ms, () => {
    for _ in 0..1000 {
      if cut.union(saturday).add(at("2027-01-08T17:00"), 2h) != at("2027-01-09T12:00") {
        return false
      }
    }

    true
  })
}

// Books the first 20 minutes of 40,000 open half hours, and cancels all but the first few at once.
fn book_and_cancel(office: Calendar, kept: Int) -> Calendar {
  var calendar = copy office
  for i in 0..40_000 {
    end = office.add(at("2027-01-04T09:00"), i * 30m + 20m)
    booking = during(office.subtract(end, 20m), end)
    calendar = calendar.difference(booking)
    if i >= kept { calendar = calendar.union(booking) }
  }

  calendar
}

fn check_bookings(office: Calendar) {
  monday = at("2027-01-04T09:00")
  check_takes_under("40,000 bookings, all cancelled", 2s, () => {
    book_and_cancel(office, 0).add(monday, 8h) == at("2027-01-04T17:00")
  })

  check_takes_under("40,000 bookings, all cancelled but the first", 2s, () => {
    book_and_cancel(office, 1).add(monday, 8h) == at("2027-01-05T09:20")
  })
}

// Each person has four minutes of every weekday to themselves, and about 75 days of leave.
fn rota_member(person: Int) -> Calendar {
  opens = TimeOfDay.from_ms_since_midnight((person * 5m).ms())
  var leave = List<Date>()
  for day in 0..=1095 {
    if (day * day + person * day + 7 * person) % 1097 < 75 { leave.push(days_into_2027(day)) }
  }

  Calendar.weekly([Opening { days: monday_to_friday, hours: Hours.of(opens, opens.plus(4m)) }])
    .with_holidays(leave)
}

fn check_rota() {
  check_takes_under("uniting 280 people one by one", 10s, () => {
    var rota = Calendar.never_open()
    for person in 0..280 { rota = rota.union(rota_member(person)) }
    rota.add(at("2027-01-04T09:00"), 8h) == at("2027-01-04T20:14")
  })
}

// People with slots that don't overlap, in a drawn order, with drawn lengths and drawn leave.
fn drawn_rota(seed: u64, size: Size) -> List<Calendar> {
  var rng = random.new(seed), people = List<Calendar>()
  for person in 0..size {
    opens = TimeOfDay.from_ms_since_midnight((person * 5m).ms())
    hours = Hours.of(opens, opens.plus((1 + rng.below(4)) * 1m))
    leave = List.filled_by(75, _ => days_into_2027(rng.below(1096)))
    people.push(
      Calendar.weekly([Opening { days: copy monday_to_friday, hours }]).with_holidays(leave)
    )
  }

  rng.shuffle(edit people)
  people
}

fn three_years(calendar: Calendar) -> Duration {
  calendar.working_time(at("2027-01-01T00:00"), at("2030-01-01T00:00"))
}

// Half as many people are a quarter of the work, whichever way they're combined.
fn check_drawn_rotas() {
  always = Calendar.always_open()
  for seed, way in ["union", "union, the other way round", "intersection", "difference"] {
    people = drawn_rota(u64(seed), 140)
    check_takes_under("combining 140 drawn people by {way}", 10s / 4, () => {
      var covered = Calendar.never_open(), gaps = copy always
      for person in people {
        match way {
          "union" => covered = covered.union(person)
          "intersection" => gaps = gaps.intersection(always.difference(person))
          "difference" => gaps = gaps.difference(person)
          else => covered = person.union(covered)
        }
      }

      three_years(covered.union(always.difference(gaps))).micros()
        == people.sum(person => three_years(person).micros())
    })
  }
}

fn main() {
  office = helpers.office()
  check_cut_calendar(office)
  check_bookings(office)
  check_drawn_rotas()
  check_rota()
}
