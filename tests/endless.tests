// Stretches and pauses with no end or no beginning. January 4, 2027 is a Monday.

import worktime { Calendar, LocalMoment, Pause }
import ./helpers { at, during, office }

fn monday(time: Str) -> LocalMoment { at("2027-01-04T{time}") }

test "a ticket that's on hold is told that the calendar never opens again" {
  on_hold = [Pause { start: monday("10:00"), end: at("9999-12-31T23:59:59.999999") }]
  expect office().add(monday("09:00"), 1h, on_hold) == monday("10:00")
  expect office().add(monday("09:00"), 8h, on_hold) fails :never_opens_again
}

test "a desk that's shut by a stretch that ends at the latest moment never opens again" {
  shut = during(monday("09:00"), LocalMoment.latest())
  expect office().difference(shut).add(monday("09:00"), 8h) fails :never_opens_again
  expect Calendar.always_open().difference(shut).add(monday("09:00"), 1us) fails :never_opens_again
  expect not Calendar.always_open().difference(shut).is_open(LocalMoment.latest())
}

test "a stretch or a pause from the earliest moment has no beginning" {
  desk = office().difference(during(at("0000-01-01T00:00"), monday("09:00")))
  expect desk.subtract(monday("10:00"), 1h) == monday("09:00")
  expect desk.subtract(monday("10:00"), 8h) fails :never_open_before

  pauses = [Pause { start: LocalMoment.earliest(), end: monday("09:00") }]
  expect office().add(monday("10:00"), -1h, pauses) == monday("09:00")
  expect office().add(monday("10:00"), -8h, pauses) fails :never_open_before
}

test "a calendar that's open from the earliest moment has no beginning" {
  always = Calendar.open_from(LocalMoment.earliest())
  expect always.subtract(LocalMoment.earliest(), 1us) fails :out_of_range
  expect office().difference(always).subtract(monday("10:00"), 1us) fails :never_open_before
}

test "work that can be done after the year 9999 is out of range" {
  nearly = [Pause { start: monday("10:00"), end: at("9999-12-31T23:59:59.999998") }]
  expect office().add(monday("09:00"), 8h, nearly) fails :out_of_range
  expect office().add(at("9999-12-31T16:00"), 2h) fails :out_of_range

  last_day = at("9999-12-31T00:00")
  expect during(last_day, LocalMoment.latest()).add(last_day, 48h) fails :out_of_range
}

test "an empty pause counts for nothing, even at the earliest or the latest moment" {
  moment = each(LocalMoment.earliest(), LocalMoment.latest())
  pauses = [Pause { start: moment, end: moment }]
  expect office().add(monday("09:00"), each(1, -1) * 100_000_000h, pauses) fails :out_of_range
}
