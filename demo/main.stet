// A support desk promises an answer within eight working hours. Some tickets also need an engineer,
// so their time only counts while both teams are in.
//
// Give it the time at which a ticket came in, such as 2027-12-23T15:30, or leave that out.

import time { Date }
import worktime { Calendar, Hours, LocalMoment, Opening, SpecialDay, monday_to_friday }

fn date(text: Str) -> Date { Date.parse(text) else panic("a mistyped date") }

fn support_desk() -> Calendar {
  office = Calendar.weekly([
    Opening { days: monday_to_friday, hours: Hours.parse("09:00-17:00") },
    Opening { days: [:saturday], hours: Hours.parse("10:00-14:00") },
  ])

  office.with_holidays([date("2027-12-25"), date("2027-12-27"), date("2027-12-28")])
    .with_special_days([
      SpecialDay { date: date("2027-12-24"), hours: [Hours.parse("09:00-12:00")] },
    ])
}

fn engineers() -> Calendar {
  shift = Calendar.weekly([Opening { days: monday_to_friday, hours: Hours.parse("11:00-19:00") }])
  lunch = Calendar.weekly([Opening { days: monday_to_friday, hours: Hours.parse("13:00-14:00") }])
  shift.difference(lunch)
}

fn print_deadline(title: Str, calendar: Calendar, received: LocalMoment) {
  deadline = calendar.deadline(received, 8h) catch refusal {
    Console.print("{title}: no deadline, as {refusal}")
    return
  }

  Console.print("{title}: due {deadline.due}")
  for stretch in deadline.stretches { Console.print("  {stretch} ({stretch.length() / 1m} min)") }
}

fn main() -> u8 {
  text = Env.args().first()?.text() else "2027-12-23T15:30"
  received = LocalMoment.parse(text) else {
    Log.line("give a local date and time, such as 2027-12-23T15:30")
    return 2
  }

  desk = support_desk()
  Console.print("A ticket came in at {received}.")
  print_deadline("The desk alone", desk, received)
  print_deadline("With an engineer", desk.intersection(engineers()), received)
  print_deadline("On a Sunday only", desk.intersection(sundays()), received)
  0
}

fn sundays() -> Calendar {
  Calendar.weekly([Opening { days: [:sunday], hours: Hours.all_day() }])
}
