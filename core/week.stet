// Open hours that repeat every week, forever.

import ./operation { Operation }
import ./spans { Span, append, are_apart, covers, merge }
import ./ticks { Tick, horizon, week }

// `open` has the spans of the first week. `totals[i]` is the open time in the first i of them.
pub type Week { open: List<Span>, totals: List<Tick> }
  claim are_apart(@open) and every span in @open { span.end <= week }
  claim @totals.size == @open.size + 1 and @totals[0] == 0
  claim every i, span in @open { @totals[i + 1] == @totals[i] + span.end - span.start }
  claim every i, span in @open { @totals[i] <= span.start }
  claim every total in @totals { total <= @totals[@open.size] }

pub spec fn Week.has(self, tick: Int) -> Bool { covers(@open, tick % week) }

pub spec fn Week.is_combination(self, first: Week, second: Week, operation: Operation) -> Bool {
  every tick: Tick {
    @has(tick) == operation.is_open(first.has(tick), second.has(tick))
  }
}

// The spans are within the first week. They may overlap, and come in any order.
pub fn Week.new(spans: [Span]) -> Week {
  proved require every span in spans { span.end <= week }

  claim every tick: Tick { result.has(tick) == covers(spans, tick % week) }

  open = merge(spans)
  prove every span in open { covers(open, span.end - 1) }
  var totals: List<Tick> = [0]
  for done, span in open {
    invariant totals.size == done + 1 and totals[0] == 0
    invariant every i in 0..done { totals[i + 1] == totals[i] + open[i].end - open[i].start }
    invariant every i in 0..done { totals[i] <= open[i].start }
    invariant every total in totals { total <= totals[done] }

    totals.push(totals[done] + (span.end - span.start))
  }

  Week { open, totals }
}

pub fn Week.always_open() -> Week {
  claim every tick: Tick { result.has(tick) }

  Week.new([Span { start: 0, end: week }])
}

pub fn Week.never_open() -> Week {
  claim every tick: Tick { not result.has(tick) }

  Week.new([])
}

pub fn Week.is_open(self, tick: Tick) -> Bool {
  claim result == @has(tick)

  place = tick % week
  @open.get(@first_ending_after(place)) is some(span) and span.start <= place
}

// Returns a later tick, up to which the hours stay as open or as closed as they are at `tick`.
pub fn Week.steady_until(self, tick: Tick) -> Tick {
  proved require tick < horizon

  claim tick < result and every later in tick..result { @has(later) == @has(tick) }

  if @open.is_empty() or @open[0] == (Span { start: 0, end: week }) { return horizon }

  place = tick % week
  week_start = tick - place
  span = @open.get(@first_ending_after(place)) else return week_start + week
  week_start + if span.start <= place { span.end } else { span.start }
}

// Whether any week stays the same when it's combined with this one, as the second of the two.
pub fn Week.changes_nothing_in(self, operation: Operation) -> Bool {
  @total() == if operation == :intersection { week } else { 0 }
}

pub fn Week.combine(self, other: Week, operation: Operation) -> Week {
  claim result.is_combination(self, other, operation)

  var open = List<Span>(), start: Tick = 0
  while start < week {
    decreases week - start
    invariant start <= week and are_apart(open) and every span in open { span.end <= start }
    invariant every place in 0..start {
      covers(open, place) == operation.is_open(@has(place), other.has(place))
    }

    end = min(week, min(@steady_until(start), other.steady_until(start)))
    if operation.is_open(@is_open(start), other.is_open(start)) {
      append(edit open, Span { start, end })
    }

    start = end
  }

  Week.new(open)
}

// Counts the open ticks before `tick`. Whole weeks are counted by one multiplication.
pub fn Week.count_before(self, tick: Tick) -> Tick {
  claim result <= tick

  tick / week * @total() + @count_in_first_week(tick % week)
}

// Counts the open ticks from `start` up to `end`.
pub inline fn Week.count_between(self, start: Tick, end: Tick) -> Int {
  claim result == @count_before(end) - @count_before(start)

  // Every holiday follows the closed week, so that's worth a shortcut.
  if @open.is_empty() { return 0 }
  @count_before(end) - @count_before(start)
}

// Finds the open tick that has `count` open ticks before it. Whole weeks are skipped by one
// division. `limit` is any tick that's known to be later.
pub fn Week.nth_open(self, count: Tick, limit: ProofOnly<Tick>) -> Tick {
  proved require count < @count_before(limit)

  claim result < limit and @has(result) and @count_before(result) == count

  rest = count % @total()
  index = @totals.partition_point(total => total <= rest) - 1
  place = @open[index].start + (rest - @totals[index])
  prove @count_in_first_week(place) == rest
  whole_weeks = count / @total()
  prove whole_weeks <= limit / week

  prove whole_weeks * week + place < horizon
  tick = whole_weeks * week + place
  proof @count_never_falls(limit, tick)
  tick
}

fn Week.total(self) -> Tick {
  claim result <= week

  @totals[@open.size]
}

fn Week.count_in_first_week(self, place: Tick) -> Tick {
  claim result <= place and result <= @total()

  index = @first_ending_after(place)
  span = @open.get(index) else return @total()
  @totals[index] + max(place - span.start, 0)
}

fn Week.first_ending_after(self, place: Tick) -> Size {
  claim result <= @open.size
  claim every i, span in @open { (span.end <= place) == (i < result) }

  @open.partition_point(span => span.end <= place)
}

// The count goes up by one after each open tick, and stays the same after each closed one.
pub proof fn Week.counts_one_tick(self, tick: Tick) {
  require tick < horizon

  claim @count_before(tick + 1) == @count_before(tick) + if @has(tick) { 1 } else { 0 }
}

pub proof fn Week.count_never_falls(self, earlier: Tick, later: Tick) {
  decreases later

  claim if earlier <= later {
    0 <= @count_before(later) - @count_before(earlier) <= later - earlier
  }

  if earlier < later {
    @count_never_falls(earlier, later - 1)
    @counts_one_tick(later - 1)
  }
}
