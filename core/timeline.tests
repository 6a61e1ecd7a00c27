test "closures that are added one at a time share one closed week" {
  var timeline = Timeline.repeating(Week.new([Span { start: 0, end: 1000 }]))
  for i in 0..100 {
    timeline =
      timeline.combine(Timeline.during([Span { start: 2 * i, end: 2 * i + 1 }]), :difference)
  }

  expect timeline.count_before(1000) == 900
  expect timeline.weeks.size == 2
}
