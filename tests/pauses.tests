// Deadlines of tickets whose clock is stopped for a while. January 4, 2027 is a Monday.

import worktime { Calendar, Deadline, LocalMoment, Pause }
import ./helpers { at, during, england, office, stretch }

fn pause(start: Str, end: Str) -> Pause { Pause { start: at(start), end: at(end) } }

fn on_monday(start: Str, end: Str) -> Pause { pause("2027-01-04T{start}", "2027-01-04T{end}") }

test "a pause pushes a deadline back by the working time in it" {
  pauses = [pause("2027-01-05T10:00", "2027-01-05T12:00")]
  expect office().add(at("2027-01-04T15:30"), 8h, pauses) == at("2027-01-06T09:30")
}

test "closed hours inside a pause add nothing" {
  friday = at("2027-01-08T13:00")
  expect office().add(friday, 8h, [pause("2027-01-08T16:00", "2027-01-11T10:00")])
    == at("2027-01-11T15:00")
  expect office().add(friday, 8h, [pause("2027-01-09T09:00", "2027-01-10T18:00")])
    == at("2027-01-11T13:00")
  expect office().add(friday, 8h, []) == at("2027-01-11T13:00")
}

test "pauses can come in any order" {
  late = on_monday("14:00", "15:30")
  early = on_monday("10:00", "10:30")
  pauses = each([late, early], [early, late])
  expect office().add(at("2027-01-04T09:00"), 8h, pauses) == at("2027-01-05T11:00")
}

test "a pause that doesn't end after it starts counts for nothing" {
  pauses = [on_monday("11:00", "11:00"), on_monday("14:00", "13:00")]
  expect office().add(at("2027-01-04T09:00"), 8h, pauses) == at("2027-01-04T17:00")
}

test "a backwards pause takes nothing from a real one around it" {
  pauses = [on_monday("12:00", "15:00"), on_monday("14:00", "13:00")]
  expect office().add(at("2027-01-04T09:00"), 8h, pauses) == at("2027-01-05T12:00")
}

test "a pause over England's Christmas adds only its working time" {
  pauses = [pause("2028-12-22T16:00", "2028-12-27T11:00")]
  expect office().with_holiday_rules(england()).add(at("2028-12-22T15:30"), 8h, pauses)
    == at("2028-12-28T10:30")
}

test "counting back, a pause moves the answer earlier" {
  pauses = [pause("2027-01-05T10:00", "2027-01-05T12:00")]
  expect office().add(at("2027-01-05T13:00"), -8h, pauses) == at("2027-01-04T11:00")
}

test "a pause can use up a calendar's last opening, or its first" {
  one_day = during(at("2027-01-04T09:00"), at("2027-01-04T17:00"))
  lunch = [on_monday("12:00", "13:00")]
  expect one_day.add(at("2027-01-04T09:00"), 7h, lunch) == at("2027-01-04T17:00")
  expect one_day.add(at("2027-01-04T09:00"), 8h, lunch) fails :never_opens_again
  expect one_day.deadline(at("2027-01-04T09:00"), 8h, lunch) fails :never_opens_again
  expect one_day.add(at("2027-01-04T17:00"), -7h, lunch) == at("2027-01-04T09:00")
  expect one_day.add(at("2027-01-04T17:00"), -8h, lunch) fails :never_open_before
}

test "time that's in several pauses counts once" {
  other =
    each(on_monday("10:00", "13:00"), on_monday("11:00", "12:00"), on_monday("10:00", "11:00"))
  pauses = [on_monday("10:00", "13:00"), other]
  expect office().add(at("2027-01-04T09:00"), 8h, pauses) == at("2027-01-05T12:00")
  expect office().add(at("2027-01-04T17:00"), -8h, pauses) == at("2027-01-01T14:00")

  overlapping = [on_monday("11:00", "13:00"), on_monday("10:00", "12:00")]
  expect office().add(at("2027-01-04T09:00"), 8h, overlapping) == at("2027-01-05T12:00")
}

test "a pause before the start or from the deadline on moves nothing" {
  pauses = [on_monday("09:00", "11:00"), on_monday("13:00", "15:00")]
  expect office().add(at("2027-01-04T11:00"), 2h, pauses) == at("2027-01-04T13:00")
  expect office().add(at("2027-01-04T13:00"), -2h, pauses) == at("2027-01-04T11:00")
  expect office().add(at("2027-01-04T11:00"), 2h + 1us, pauses) == at("2027-01-04T15:00:00.000001")
  expect office().add(at("2027-01-04T13:00"), -2h - 1us, pauses) == at("2027-01-01T16:59:59.999999")
}

test "a count that starts inside a pause loses just the rest of it" {
  pauses = [on_monday("10:00", "13:00")]
  expect office().add(at("2027-01-04T11:00"), 1h, pauses) == at("2027-01-04T14:00")
  expect office().add(at("2027-01-04T11:00"), -1h, pauses) == at("2027-01-04T09:00")
  expect office().add(at("2027-01-04T11:00"), 0s, pauses) == at("2027-01-04T11:00")
}

test "one pause can push a deadline into the next" {
  pauses = [on_monday("12:30", "14:00"), on_monday("10:00", "12:00")]
  expect office().add(at("2027-01-04T09:00"), 2h, pauses) == at("2027-01-04T14:30")
  expect office().add(at("2027-01-04T15:00"), -2h, pauses) == at("2027-01-04T09:30")
}

test "a pause for all of time has neither an end nor a beginning" {
  all_time = [Pause { start: LocalMoment.earliest(), end: LocalMoment.latest() }]
  amount = each(1us, Duration.from_seconds(Int.max_value()))
  expect Calendar.always_open()
    .add(at("2027-01-04T09:00"), amount, all_time) fails :never_opens_again
  expect Calendar.always_open()
    .add(at("2027-01-04T09:00"), -amount, all_time) fails :never_open_before
}

test "a ticket on hold has only the time before the hold, less its other pauses" {
  pauses = [
    Pause { start: at("2027-01-04T12:00"), end: LocalMoment.latest() },
    on_monday("10:00", "11:00"),
  ]
  deadline = office().deadline(at("2027-01-04T09:00"), 2h, pauses)
  expect deadline.due == at("2027-01-04T12:00")
  expect deadline.stretches == [
    stretch("2027-01-04T09:00", "2027-01-04T10:00"),
    stretch("2027-01-04T11:00", "2027-01-04T12:00"),
  ]
  expect office().add(at("2027-01-04T09:00"), 2h + 1us, pauses) fails :never_opens_again
}

test "counting back from inside a hold uses the time before it" {
  on_hold = [Pause { start: at("2027-01-04T10:00"), end: LocalMoment.latest() }]
  deadline = office().deadline(at("2027-01-06T12:00"), -2h, on_hold)
  expect deadline.due == at("2027-01-01T16:00")
  expect deadline.stretches == [
    stretch("2027-01-01T16:00", "2027-01-01T17:00"),
    stretch("2027-01-04T09:00", "2027-01-04T10:00"),
  ]
}

test "work that a short pause pushes past either end of the clock is out of range" {
  last_lunch = [pause("9999-12-31T12:00", "9999-12-31T13:00")]
  expect office().add(at("9999-12-31T09:00"), 8h, last_lunch) fails :out_of_range
  first_lunch = [pause("0000-01-03T12:00", "0000-01-03T13:00")]
  expect office().add(at("0000-01-03T17:00"), -8h, first_lunch) fails :out_of_range
}

test "a deadline's stretches leave out the paused time, whichever way it counts" {
  pauses = [pause("2027-01-05T10:00", "2027-01-05T12:00")]
  consumed = [
    stretch("2027-01-04T15:30", "2027-01-04T17:00"),
    stretch("2027-01-05T09:00", "2027-01-05T10:00"),
    stretch("2027-01-05T12:00", "2027-01-05T17:00"),
    stretch("2027-01-06T09:00", "2027-01-06T09:30"),
  ]
  expect office().deadline(at("2027-01-04T15:30"), 8h, pauses)
    == Deadline { due: at("2027-01-06T09:30"), stretches: consumed }
  expect office().deadline(at("2027-01-06T09:30"), -8h, pauses)
    == Deadline { due: at("2027-01-04T15:30"), stretches: consumed }
}

test "a pause that counts for nothing doesn't cut a stretch in two" {
  pauses = [on_monday("11:00", "11:00"), on_monday("14:00", "13:00")]
  expect office().deadline(at("2027-01-04T09:00"), 8h, pauses).stretches
    == [stretch("2027-01-04T09:00", "2027-01-04T17:00")]
}

test "pauses that touch, or lie across the start or past the deadline, leave no empty stretch" {
  pauses = [
    on_monday("15:00", "16:00"),
    on_monday("13:00", "14:00"),
    on_monday("12:00", "13:00"),
    on_monday("10:00", "11:00"),
    on_monday("09:00", "09:30"),
  ]
  expect office().deadline(at("2027-01-04T10:30"), 2h, pauses).stretches == [
    stretch("2027-01-04T11:00", "2027-01-04T12:00"),
    stretch("2027-01-04T14:00", "2027-01-04T15:00"),
  ]
  expect office().deadline(at("2027-01-04T10:30"), 0s, pauses).stretches.is_empty()
}
