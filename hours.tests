fn hours(opens: Duration, length: Duration) -> Hours {
  Hours { opens: opens.micros(), length: length.micros() }
}

test "hours may end on the same day, at midnight or on the next day" {
  expect Hours.parse("09:00-17:30") == hours(9h, 510m)
  expect Hours.parse(" 09:00 - 09:00:30 ") == hours(9h, 30s)
  expect Hours.parse("18:00-24:00") == hours(18h, 6h)
  expect Hours.parse("09:00-24:00:00") == hours(9h, 15h)
  expect Hours.parse("18:00-00:00") == hours(18h, 6h)
  expect Hours.parse("22:00-06:00") == hours(22h, 8h)
  expect Hours.parse("00:00-24:00") == Hours.all_day()
}

test "equal times are refused, since they could mean a whole day or none of it" {
  expect Hours.parse(each("00:00-00:00", "09:00-09:00")) fails :same_times(_)
}

test "text that isn't a pair of times is refused" {
  text = each(
    "",
    "09:00",
    "09:00-",
    "9-5",
    "24:00-06:00",
    "09:00-24:01",
    "09:00-24:00:01",
    "09:00-12:00-17:00",
  )
  expect Hours.parse(text) fails :unreadable(_)
}

test "the end of the day can be written with seconds or without" (opens: TimeOfDay) {
  start = opens.ms_since_midnight() * 1ms
  for midnight in ["24:00", "24:00:00", " 24:00 ", " 24:00:00 "] {
    expect Hours.parse("{opens}-{midnight}") == hours(start, 24h - start)
  }
}

test "any two times are read as `Hours.of` takes them" (opens: TimeOfDay, closes: TimeOfDay) {
  expect Hours.parse("{opens}-{opens}") fails :same_times(opens)
  if opens != closes {
    expect Hours.parse("{opens}-{closes}") == Hours.of(opens, closes)
  }
}

fn complaint(text: Str) -> Text? {
  _ = Hours.parse(text) catch invalid { return "{invalid}" }
  none
}

test "a refusal of hours says what was given, and what to write" {
  expect complaint("9-5") == `can't read "9-5" as hours, such as 09:00-17:00`
  expect complaint("09:00") == `can't read "09:00" as hours, such as 09:00-17:00`
  expect complaint("09:00-5") == `can't read "09:00-5" as hours, such as 09:00-17:00`
  expect complaint("09:00-09:00")
    == "hours open and close at 09:00:00; for a whole day, write 00:00-24:00"
}
