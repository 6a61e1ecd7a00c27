test "closures that are added one at a time share one closed week" {
  var timeline = Timeline.repeating(Week.new([Span { start: 0, end: 1000 }]))
  for i in 0..100 {
    timeline =
      timeline.combine(Timeline.during([Span { start: 2 * i, end: 2 * i + 1 }]), :difference)
  }

  expect timeline.count_before(1000) == 900
  expect timeline.weeks.size == 2
}

// Drawn times are whole quarters of a day, so that they often meet. A Slot is in the four weeks
// that follow the first two, since a caller can't name a time in the first week.
const quarter = ticks.day / 4

type SlotInWeek = Int where 0 <= it < 28
type Slot = Int where 0 <= it < 112

data Period { one: Slot, another: Slot }

type Recipe =
  | weekly(List<(SlotInWeek, SlotInWeek)>)
  | during(List<Period>)
  | combined(Recipe, Recipe, Operation)

fn from_slots(one: Int, another: Int) -> Span {
  Span { start: min(one, another) * quarter, end: (max(one, another) + 1) * quarter }
}

fn Period.span(self) -> Span { from_slots(56 + @one, 56 + @another) }

fn build(recipe: Recipe) -> Timeline {
  match recipe {
    :weekly(pairs) => Timeline.repeating(Week.new(pairs.map(((a, b)) => from_slots(a, b))))
    :during(periods) => Timeline.during(periods.map(period => period.span()))
    :combined(first, second, operation) => build(first).combine(build(second), operation)
  }
}

test "time that's been cut away, or opened throughout, takes one era on each side" (
  recipe: Recipe,
  holidays: List<Period>,
  period: Period,
) {
  whole = build(:combined(recipe, :during(holidays), :difference))
  kept = period.span()
  outside =
    Timeline.during([Span { start: 0, end: kept.start }, Span { start: kept.end, end: horizon }])
  for cut in [
    whole.combine(Timeline.during([kept]), :intersection),
    whole.combine(outside, :difference),
    whole.combine(outside, :union),
  ] {
    expect cut.eras.count(era => era.end <= kept.start) <= 1
    expect cut.eras.count(era => era.start >= kept.end) <= 1
  }
}
