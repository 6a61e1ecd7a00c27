fn hours(opens: Duration, length: Duration) -> Hours {
  Hours { opens: opens.micros(), length: length.micros() }
}

test "hours may end on the same day, at midnight or on the next day" {
  expect Hours.parse("09:00-17:30") == hours(9h, 510m)
  expect Hours.parse(" 09:00 - 09:00:30 ") == hours(9h, 30s)
  expect Hours.parse("18:00-24:00") == hours(18h, 6h)
  expect Hours.parse("18:00-00:00") == hours(18h, 6h)
  expect Hours.parse("22:00-06:00") == hours(22h, 8h)
  expect Hours.parse("00:00-24:00") == Hours.all_day()
}

test "equal times are refused, since they could mean a whole day or none of it" {
  expect Hours.parse(each("00:00-00:00", "09:00-09:00")) fails :same_times(_)
}

test "text that isn't a pair of times is refused" {
  text = each("", "09:00", "09:00-", "9-5", "24:00-06:00", "09:00-24:01", "09:00-12:00-17:00")
  expect Hours.parse(text) fails :unreadable(_)
}
