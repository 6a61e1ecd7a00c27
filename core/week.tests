test "whole weeks and the part of a week that's left are both counted" {
  hours = Week.new([Span { start: week - 2, end: week }, Span { start: 0, end: 3 }])
  expect hours.is_open(2) and not hours.is_open(3) and hours.is_open(9 * week - 1)
  expect hours.count_before(2) == 2
  expect hours.count_before(1000 * week) == 5000
  expect hours.count_before(1001 * week - 1) == 5004
}
