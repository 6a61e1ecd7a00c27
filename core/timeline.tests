test "closures that are added one at a time share one closed week" {
  var timeline = Timeline.repeating(Week.new([Span { start: 0, end: 1000 }]))
  for i in 0..100 {
    timeline =
      timeline.combine(Timeline.during([Span { start: 2 * i, end: 2 * i + 1 }]), :difference)
  }

  expect timeline.count_before(1000) == 900
  expect timeline.weeks.size == 2
}

// Drawn times are whole quarters of a day, so that they often meet. A Slot is in the four weeks
// that follow the first two, since a caller can't name a time in the first week.
const quarter = ticks.day / 4

type SlotInWeek = Int where 0 <= it < 28
type Slot = Int where 0 <= it < 112

data Period { one: Slot, another: Slot }

type Recipe =
  | weekly(List<(SlotInWeek, SlotInWeek)>)
  | during(List<Period>)
  | combined(Recipe, Recipe, Operation)

fn from_slots(one: Int, another: Int) -> Span {
  Span { start: min(one, another) * quarter, end: (max(one, another) + 1) * quarter }
}

fn Period.span(self) -> Span { from_slots(56 + @one, 56 + @another) }

fn build(recipe: Recipe) -> Timeline {
  match recipe {
    :weekly(pairs) => Timeline.repeating(Week.new(pairs.map(((a, b)) => from_slots(a, b))))
    :during(periods) => Timeline.during(periods.map(period => period.span()))
    :combined(first, second, operation) => build(first).combine(build(second), operation)
  }
}

test "time that's been cut away, or opened throughout, takes one era on each side" (
  recipe: Recipe,
  holidays: List<Period>,
  period: Period,
) {
  whole = build(:combined(recipe, :during(holidays), :difference))
  kept = period.span()
  outside =
    Timeline.during([Span { start: 0, end: kept.start }, Span { start: kept.end, end: horizon }])
  for cut in [
    whole.combine(Timeline.during([kept]), :intersection),
    whole.combine(outside, :difference),
    whole.combine(outside, :union),
  ] {
    expect cut.eras.count(era => era.end <= kept.start) <= 1
    expect cut.eras.count(era => era.start >= kept.end) <= 1
  }
}

// Gives a period other hours, and later the first ones again. Those come either from the first
// timeline or, as when a booking is cancelled, from bare spans that have no weekly hours.
data Change { period: Period, hours: Recipe, is_undone_by_spans: Bool }

fn Timeline.with_hours_in(self, span: Span, hours: Timeline) -> Timeline {
  period = Timeline.during([span])
  @combine(period, :difference).combine(hours.combine(period, :intersection), :union)
}

fn made_and_undone(first: Timeline, changes: [Change]) -> Timeline {
  var timeline = copy first
  for change in changes {
    timeline = timeline.with_hours_in(change.period.span(), build(change.hours))
  }

  for change in changes {
    span = change.period.span()
    listed = Timeline.during(first.open_spans(span.start, span.end))
    timeline = timeline.with_hours_in(span, if change.is_undone_by_spans { listed } else { first })
  }

  timeline
}

test "changes that are undone leave weekly hours stored just as they were" (
  hours: List<(SlotInWeek, SlotInWeek)>,
  changes: List<Change>,
) {
  first = build(:weekly(hours))
  expect made_and_undone(first, changes) == first
}

test "no era is left whose hours a neighbor's week describes too" (
  recipe: Recipe,
  changes: List<Change>,
) {
  timeline = made_and_undone(build(recipe), changes)
  for i in 1..timeline.eras.size {
    pair = [timeline.eras[i - 1], timeline.eras[i]]
    for era in pair {
      var differs = false
      for tick in era.start..min(era.end, era.start + ticks.week) by quarter {
        if timeline.weeks[pair[0].week].is_open(tick)
            != timeline.weeks[pair[1].week].is_open(tick) {
          differs = true
        }
      }

      expect differs
    }
  }
}
