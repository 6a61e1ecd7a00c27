fn reprinted(text: Str) -> Text? { "{try LocalMoment.parse(text)}" }

test "a moment prints as briefly as it can without loss" {
  expect reprinted("2027-01-08 16:30") == "2027-01-08T16:30"
  expect reprinted("2027-01-08T00:00:00") == "2027-01-08T00:00"
  expect reprinted("2027-01-08T16:30:15") == "2027-01-08T16:30:15"
  expect reprinted("2027-01-08T16:30:00.25") == "2027-01-08T16:30:00.250"
  expect "{LocalMoment.earliest()}" == "0000-01-01T00:00"
  expect "{LocalMoment.latest()}" == "9999-12-31T23:59:59.999999"
}

test "digits finer than a microsecond are dropped, before 1970 too" {
  year = each("1960", "2027")
  expect reprinted("{year}-01-08T16:30:00.1234569") == "{year}-01-08T16:30:00.123456"
  expect LocalMoment.parse("9999-12-31T23:59:59.9999999") == LocalMoment.latest()
}

test "a leap second is read as the next midnight" {
  expect reprinted("2016-12-31T23:59:60") == "2017-01-01T00:00"
  expect reprinted(each("2016-12-30T23:59:60", "9999-12-31T23:59:60")) is none
}

test "all of a leap second is read as that midnight, and not as later" {
  expect reprinted("2016-12-31T23:59:60.5") == "2017-01-01T00:00"
  expect reprinted("1969-06-30 23:59:60.999999") == "1969-07-01T00:00"
}

data Reading { time_of_day: TimeOfDay, micros: Int where 0 <= it < 1_000_000 }

// Texts of this one shape sort in the order in which a clock shows them.
test "a later reading is never read as an earlier moment" (date: Date, readings: List<Reading>) {
  var texts = List<Text>()
  for last in [date, try Date.of(date.year, 6, 30), try Date.of(date.year, 12, 31)] {
    next = last.plus_days(1) else continue
    for reading in readings {
      drawn = "{reading.time_of_day}".first_bytes(8)
      for clock in [drawn, "00:00:00", "23:59:59", "23:59:60"] {
        texts.push("{last}T{clock}.{reading.micros.zero_pad(6)}")
        texts.push("{next}T{clock}.{reading.micros.zero_pad(6)}")
      }
    }
  }

  moments = texts.sorted().filter_map(text => LocalMoment.parse(text))
  expect moments.size >= texts.count(text => not text.contains(":60"))
  expect moments.is_sorted()
}

test "text is read as the date and time in it" (date: Date, time_of_day: TimeOfDay) {
  moment = LocalMoment.of(date, time_of_day)
  expect LocalMoment.parse("{date}T{time_of_day}") == moment
  expect LocalMoment.read("{date} {time_of_day}") == moment
}

test "the last microsecond of a day is still on its date" (date: Date) {
  moment = try LocalMoment.start_of(date).plus(24h - 1us)
  expect moment.date() == date and moment.time() == TimeOfDay.parse("23:59:59.999")
}

test "text that isn't a reading of the local clock is refused" {
  text = each(
    "",
    "2027-01-08",
    "2027-02-29T09:00",
    "2027-01-08T24:00",
    "2027-01-08T16:30Z",
    "2027-01-08T16:30:00Z",
    "2027-01-08T16:30+01",
    "2027-01-08T16:30:00+01:00",
  )
  expect LocalMoment.parse(text) is none
}

test "what is printed reads back the same" (moment: LocalMoment) {
  expect LocalMoment.parse("{moment}") == moment
}

test "a moment keeps its date and time" (date: Date, time_of_day: TimeOfDay) {
  moment = LocalMoment.of(date, time_of_day)
  expect moment.date() == date and moment.time() == time_of_day
  expect moment.since(LocalMoment.start_of(date)) == time_of_day.ms_since_midnight() * 1ms
}

test "ticks count from a Monday" (date: Date) {
  expect LocalMoment.start_of(date).tick / day % 7 + 1 == date.weekday()
}

test "the clock stops at the ends of its range" {
  expect LocalMoment.latest().plus(1us) is none
  expect LocalMoment.earliest().plus(-1us) is none
  whole_range = LocalMoment.latest().since(LocalMoment.earliest())
  expect LocalMoment.earliest().plus(whole_range) == LocalMoment.latest()
}
