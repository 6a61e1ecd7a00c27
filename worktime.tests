// January 4, 2027 is a Monday.

fn at(text: Str) -> LocalMoment { LocalMoment.parse(text) else panic("a mistyped moment") }

fn open_on(days: [Weekday], text: Str) -> Calendar {
  Calendar.weekly([Opening { days, hours: Hours.parse(text) }])
}

fn office() -> Calendar { open_on(monday_to_friday, "09:00-17:00") }

test "hours include their opening and not their closing" {
  expect not office().is_open(at("2027-01-04 08:59:59.999999"))
  expect office().is_open(at("2027-01-04 09:00"))
  expect office().is_open(at("2027-01-08 16:59:59.999999"))
  expect not office().is_open(at("2027-01-08 17:00"))
  expect not office().is_open(at("2027-01-09 12:00"))
}

test "working time leaves out nights and weekends" {
  expect office().working_time(at("2027-01-08 16:30"), at("2027-01-11 10:00")) == 90m
  expect office().working_time(at("2027-01-11 10:00"), at("2027-01-08 16:30")) == -90m
  expect office().working_time(at("2027-01-08 17:00"), at("2027-01-11 09:00")) == 0s
}

test "Sunday's night shift runs into Monday" {
  nights = open_on([:sunday], "22:00-06:00")
  expect nights.working_time(at("2027-01-04 00:00"), at("2027-01-05 00:00")) == 6h
  expect nights.working_time(at("2027-01-10 00:00"), at("2027-01-12 00:00")) == 8h
}

test "hours that overlap count once" {
  calendar = Calendar.weekly([
    Opening { days: [:monday, :monday], hours: Hours.parse("12:00-18:00") },
    Opening { days: [:monday], hours: Hours.parse("09:00-13:00") },
  ])
  expect calendar.working_time(at("2027-01-04 00:00"), at("2027-01-11 00:00")) == 9h
}

test "working time is exact over all ten thousand years" {
  first = LocalMoment.earliest()
  last = LocalMoment.latest()
  expect office().working_time(first, last) == 521_775 * 40h
  expect Calendar.always_open().working_time(first, last) == last.since(first)
  expect Calendar.never_open().working_time(first, last) == 0s
}
