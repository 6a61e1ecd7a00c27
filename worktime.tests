// January 4, 2027 is a Monday.

import ./tests/helpers { at, during, office, on, open_on, stretch }

test "hours include their opening and not their closing" {
  expect not office().is_open(at("2027-01-04 08:59:59.999999"))
  expect office().is_open(at("2027-01-04 09:00"))
  expect office().is_open(at("2027-01-08 16:59:59.999999"))
  expect not office().is_open(at("2027-01-08 17:00"))
  expect not office().is_open(at("2027-01-09 12:00"))
}

test "working time leaves out nights and weekends" {
  expect office().working_time(at("2027-01-08 16:30"), at("2027-01-11 10:00")) == 90m
  expect office().working_time(at("2027-01-11 10:00"), at("2027-01-08 16:30")) == -90m
  expect office().working_time(at("2027-01-08 17:00"), at("2027-01-11 09:00")) == 0s
}

test "Sunday's night shift runs into Monday" {
  nights = open_on([:sunday], "22:00-06:00")
  expect nights.working_time(at("2027-01-04 00:00"), at("2027-01-05 00:00")) == 6h
  expect nights.working_time(at("2027-01-10 00:00"), at("2027-01-12 00:00")) == 8h
}

test "hours that overlap count once" {
  calendar = Calendar.weekly([
    Opening { days: [:monday, :monday], hours: Hours.parse("12:00-18:00") },
    Opening { days: [:monday], hours: Hours.parse("09:00-13:00") },
  ])
  expect calendar.working_time(at("2027-01-04 00:00"), at("2027-01-11 00:00")) == 9h
}

test "working time is exact over all ten thousand years" {
  first = LocalMoment.earliest()
  last = LocalMoment.latest()
  expect office().working_time(first, last) == 521_775 * 40h
  expect Calendar.always_open().working_time(first, last) == last.since(first)
  expect Calendar.never_open().working_time(first, last) == 0s
}

test "a deadline crosses nights and weekends" {
  expect office().add(at("2027-01-04 10:00"), 8h) == at("2027-01-05 10:00")
  expect office().add(at("2027-01-08 16:30"), 8h) == at("2027-01-11 16:30")
  expect office().add(at("2027-01-09 12:00"), 1us) == at("2027-01-11 09:00:00.000001")
}

test "work that just fills a day ends at closing time" {
  expect office().add(at("2027-01-08 09:00"), 8h) == at("2027-01-08 17:00")
  expect office().add(at("2027-01-02 12:00"), 40h) == at("2027-01-08 17:00")
}

test "counting back gives the latest start" {
  expect office().subtract(at("2027-01-11 17:00"), 8h) == at("2027-01-11 09:00")
  expect office().subtract(at("2027-01-11 09:00"), 1h) == at("2027-01-08 16:00")
}

test "a negative amount counts the other way" {
  expect office().add(at("2027-01-11 09:00"), -1h) == at("2027-01-08 16:00")
  expect office().subtract(at("2027-01-08 16:30"), -1h) == at("2027-01-11 09:30")
  expect office().subtract(at("2027-01-04 09:00"), -20_871 * 40h) == at("2427-01-01 17:00")
  expect Calendar.never_open().subtract(at("2027-01-04 09:00"), -2000h) fails :never_opens_again
}

test "no time at all has passed at once, open or not" {
  calendar = each(office(), Calendar.never_open())
  expect calendar.add(at("2027-01-09 12:00"), 0s) == at("2027-01-09 12:00")
  expect calendar.subtract(at("2027-01-09 12:00"), 0s) == at("2027-01-09 12:00")
}

test "four hundred years are skipped at once" {
  expect office().add(at("2027-01-04 10:00"), 20_871 * 40h) == at("2427-01-04 10:00")
  expect office().subtract(at("2027-01-04 10:00"), 20_871 * 40h) == at("1627-01-04 10:00")
}

test "a calendar that's never open refuses" {
  expect Calendar.never_open().add(at("2027-01-04 10:00"), 1us) fails :never_opens_again
  expect Calendar.never_open().subtract(at("2027-01-04 10:00"), 1us) fails :never_open_before
}

test "a calendar that goes on past the years 0 to 9999 isn't said to have closed" {
  calendar = open_on([each(Weekday.all)], "09:00-09:01")
  amount = each(10_000h, Duration.from_seconds(Int.max_value()))
  expect calendar.add(at("2027-01-04 10:00"), amount) fails :out_of_range
  expect calendar.subtract(at("2027-01-04 10:00"), amount) fails :out_of_range
}

test "the first and last moments can be reached" {
  always = Calendar.always_open()
  all_time = LocalMoment.latest().since(LocalMoment.earliest())
  expect always.add(LocalMoment.earliest(), all_time) == LocalMoment.latest()
  expect always.subtract(LocalMoment.latest(), all_time) == LocalMoment.earliest()
  expect always.add(LocalMoment.latest(), 1us) fails :out_of_range
  expect always.subtract(LocalMoment.earliest(), 1us) fails :out_of_range
}

fn hours_in_a_week(calendar: Calendar) -> Duration {
  calendar.working_time(at("2027-01-04 00:00"), at("2027-01-11 00:00"))
}

test "two teams' hours combine" {
  late = open_on([:thursday, :friday, :saturday], "14:00-22:00")
  expect hours_in_a_week(office().union(late)) == 58h
  expect hours_in_a_week(office().intersection(late)) == 6h
  expect hours_in_a_week(office().difference(late)) == 34h
  expect hours_in_a_week(late.difference(office())) == 18h
  expect office().intersection(late).add(at("2027-01-04 09:00"), 8h) == at("2027-01-14 16:00")
}

test "teams whose hours only touch share none" {
  shared_hours = office().intersection(open_on(monday_to_friday, "17:00-09:00"))
  expect shared_hours.add(at("2027-01-04 09:00"), 1us) fails :never_opens_again
}

fn special(date: Str, texts: [Str]) -> SpecialDay {
  SpecialDay { date: on(date), hours: texts.map(text => Hours.parse(text)) }
}

test "a deadline steps over holidays, in any order and repeated" {
  calendar = office().with_holidays([on("2027-03-29"), on("2027-03-26"), on("2027-03-29")])
  expect calendar.add(at("2027-03-25 16:00"), 8h) == at("2027-03-30 16:00")
  expect calendar.subtract(at("2027-03-30 16:00"), 8h) == at("2027-03-25 16:00")
  expect calendar.add(at("2027-03-25 16:00"), 1h) == at("2027-03-25 17:00")
}

test "a holiday closes its date, and not the shift that starts on it" {
  nights = open_on(Weekday.all, "22:00-06:00").with_holidays([on("2027-01-05")])
  expect nights.is_open(at("2027-01-04 23:59")) and not nights.is_open(at("2027-01-05 00:00"))
  expect not nights.is_open(at("2027-01-05 23:59")) and nights.is_open(at("2027-01-06 00:00"))
}

test "a special day's hours replace the usual ones" {
  calendar = office().with_special_days([
    special("2027-01-09", ["10:00-12:00", "13:00-14:00"]),
    special("2027-01-08", ["07:00-10:00"]),
    special("2027-01-07", []),
  ])
  expect hours_in_a_week(calendar) == 30h
  expect calendar.add(at("2027-01-06 17:00"), 6h) == at("2027-01-09 14:00")
}

test "a special night adds to the next day, even if that's special too" {
  night = special("2027-01-04", ["22:00-02:00"])
  morning = special("2027-01-05", ["10:00-11:00"])
  expect hours_in_a_week(office().with_special_days([night])) == 36h
  expect hours_in_a_week(office().with_special_days([night, morning])) == 29h
  expect hours_in_a_week(office().with_special_days([morning, night])) == 29h
}

test "of a holiday and a special day on one date, the later call wins" {
  short_day = [special("2027-01-04", ["10:00-11:00"])]
  holiday = [on("2027-01-04")]
  expect hours_in_a_week(office().with_holidays(holiday).with_special_days(short_day)) == 33h
  expect hours_in_a_week(office().with_special_days(short_day).with_holidays(holiday)) == 32h
}

test "one team covers the other's holiday, but they share none of it" {
  away = office().with_holidays([on("2027-01-05")])
  expect hours_in_a_week(away.union(office())) == 40h
  expect hours_in_a_week(away.intersection(office())) == 32h
  expect hours_in_a_week(office().difference(away)) == 8h
}

test "a calendar's last opening can be used up, but not exceeded" {
  fair = Calendar.never_open().with_special_days([special("9000-06-01", ["10:00-12:00"])])
  expect fair.add(at("2027-01-04 09:00"), 2h) == at("9000-06-01 12:00")
  expect fair.add(at("2027-01-04 09:00"), 2h + 1us) fails :never_opens_again
  expect fair.add(at("9000-06-01 12:00"), 1us) fails :never_opens_again
  expect fair.subtract(LocalMoment.latest(), 2h) == at("9000-06-01 10:00")
  expect fair.subtract(LocalMoment.latest(), 2h + 1us) fails :never_open_before
}

test "the first and last dates can be special" {
  days = [special("0000-01-01", ["00:00-01:00"]), special("9999-12-31", ["23:00-06:00"])]
  calendar = Calendar.never_open().with_special_days(days)
  expect calendar.add(LocalMoment.earliest(), 90m) == at("9999-12-31 23:30")
  expect calendar.add(LocalMoment.earliest(), 3h) fails :out_of_range
  expect calendar.subtract(at("2027-01-04 09:00"), 1h) == LocalMoment.earliest()
  expect calendar.subtract(at("2027-01-04 09:00"), 2h) fails :never_open_before
}

test "a calendar that closes for good as the year 9999 ends isn't said to go on" {
  (text, length) = each(("00:00-24:00", 24h), ("23:00-06:00", 7h))
  calendar = Calendar.never_open().with_special_days([special("9999-12-31", [text])])
  expect calendar.add(at("2027-01-04 09:00"), length) fails :out_of_range
  expect calendar.add(at("2027-01-04 09:00"), length + 1us) fails :never_opens_again
}

test "a deadline lists the stretches that it consumed, whichever way it counts" {
  consumed = [
    stretch("2027-01-08 16:30", "2027-01-08 17:00"),
    stretch("2027-01-11 09:00", "2027-01-11 16:30"),
  ]
  expect office().deadline(at("2027-01-08 16:30"), 8h)
    == Deadline { due: at("2027-01-11 16:30"), stretches: consumed }
  expect office().deadline(at("2027-01-11 16:30"), -8h)
    == Deadline { due: at("2027-01-08 16:30"), stretches: consumed }
  expect office().deadline(at("2027-01-08 16:30"), 0s).stretches.is_empty()
  expect Calendar.never_open().deadline(at("2027-01-08 16:30"), 8h) fails :never_opens_again
}

test "a stretch carries on through midnight, the end of a week and a special day" {
  calendar = open_on([:saturday, :sunday, :monday], "00:00-24:00")
    .with_special_days([special("2027-01-12", ["00:00-03:00"])])
  expect calendar.open_stretches(at("2027-01-06 00:00"), at("2027-01-14 00:00"))
    == [stretch("2027-01-09 00:00", "2027-01-12 03:00")]
}

test "a period that's empty or backwards has no stretches" {
  expect office().open_stretches(at("2027-01-04 10:00"), at("2027-01-04 10:00")).is_empty()
  expect office().open_stretches(at("2027-01-05 10:00"), at("2027-01-04 10:00")).is_empty()
}

test "all of time can be one stretch" {
  all_time = Stretch { start: LocalMoment.earliest(), end: LocalMoment.latest() }
  calendar = office().union(Calendar.always_open().difference(office()))
  expect calendar.open_stretches(all_time.start, all_time.end) == [all_time]
}

fn midweek(calendar: Calendar) -> List<Stretch> {
  calendar.open_stretches(at("2027-01-04 18:00"), at("2027-01-06 18:00"))
}

test "a special day replaces its date's hours, and not the night shift that starts on it" {
  nights = open_on(Weekday.all, "22:00-06:00")
  expect midweek(nights.with_special_days([special("2027-01-05", ["22:00-02:00"])])) == [
    stretch("2027-01-04 22:00", "2027-01-05 00:00"),
    stretch("2027-01-05 22:00", "2027-01-06 06:00"),
  ]
}

test "one night shift is cut short by subtracting a stretch" {
  early_finish = during(at("2027-01-06 02:00"), at("2027-01-06 06:00"))
  expect midweek(open_on(Weekday.all, "22:00-06:00").difference(early_finish)) == [
    stretch("2027-01-04 22:00", "2027-01-05 06:00"),
    stretch("2027-01-05 22:00", "2027-01-06 02:00"),
  ]
}

test "a special night runs into a closed day, unless a later call closes that" {
  night = special("2027-01-05", ["22:00-02:00"])
  closed = special("2027-01-06", [])
  whole = [stretch("2027-01-05 22:00", "2027-01-06 02:00")]
  expect midweek(office().with_special_days([night, closed])) == whole
  expect midweek(office().with_holidays([closed.date]).with_special_days([night])) == whole
  expect midweek(office().with_special_days([night]).with_holidays([closed.date]))
    == [stretch("2027-01-05 22:00", "2027-01-06 00:00")]
}

test "a date that's special twice in one call gets the hours of both" {
  calendar = office().with_special_days([
    special("2027-01-09", ["10:00-12:00"]),
    special("2027-01-09", ["11:00-14:00"]),
  ])
  deadline = calendar.deadline(at("2027-01-08 17:00"), 5h)
  expect deadline.due == at("2027-01-11 10:00")
  expect deadline.stretches == [
    stretch("2027-01-09 10:00", "2027-01-09 14:00"),
    stretch("2027-01-11 09:00", "2027-01-11 10:00"),
  ]
}

test "a special day reopens a date that was taken away between two holidays" {
  calendar = office()
    .with_holidays([on("2027-01-05"), on("2027-01-07")])
    .difference(during(at("2027-01-06 00:00"), at("2027-01-07 00:00")))
    .with_special_days([special("2027-01-06", ["09:00-17:00"])])
  deadline = calendar.deadline(at("2027-01-04 16:00"), 10h)
  expect deadline.due == at("2027-01-08 10:00")
  expect deadline.stretches == [
    stretch("2027-01-04 16:00", "2027-01-04 17:00"),
    stretch("2027-01-06 09:00", "2027-01-06 17:00"),
    stretch("2027-01-08 09:00", "2027-01-08 10:00"),
  ]
}

test "a stretch that's taken away moves a deadline by the working time in it" {
  closure = during(at("2027-01-04 16:00"), at("2027-01-05 11:00"))
  expect office().difference(closure).add(at("2027-01-04 10:00"), 8h) == at("2027-01-05 13:00")
}

test "weekly hours can change from a date on" {
  after_move = Calendar.open_from(at("2027-01-06 00:00"))
  mornings = open_on(monday_to_friday, "08:00-12:00")
  calendar = office().difference(after_move).union(mornings.intersection(after_move))
  expect hours_in_a_week(calendar) == 28h
  expect calendar.add(at("2027-01-11 00:00"), 20_871 * 20h) == at("2427-01-08 12:00")
}

test "an office that has shut for good never opens again" {
  calendar = office().difference(Calendar.open_from(at("2027-01-05 12:00")))
  expect calendar.add(at("2027-01-04 12:00"), 8h) == at("2027-01-05 12:00")
  expect calendar.add(at("2027-01-04 12:01"), 8h) fails :never_opens_again
}

test "a special day opens an office that has shut for good, for just its own hours" {
  shut = during(at("2027-01-04 12:00"), LocalMoment.latest())
  calendar = office().difference(shut).with_special_days([special("2027-02-01", ["10:00-12:00"])])
  expect calendar.add(at("2027-01-04 09:00"), 5h) == at("2027-02-01 12:00")
  expect calendar.add(at("2027-01-04 09:00"), 5h + 1us) fails :never_opens_again
}

test "a stretch prints its start and then its end" {
  expect "{stretch("2027-01-08 22:00", "2027-01-09 06:00:30")}"
    == "2027-01-08T22:00 to 2027-01-09T06:00:30"
}

test "each refusal says its own reason" {
  expect "{Refusal.never_opens_again}" == "the calendar will never be open for that much more time"
  expect "{Refusal.never_open_before}"
    == "the calendar was never open for that much time before then"
  expect "{Refusal.out_of_range}" == "that much working time reaches outside the years 0 to 9999"
}
