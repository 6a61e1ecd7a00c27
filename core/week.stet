// Open hours that repeat every week, forever.

import ./operation { Operation }
import ./spans { Span, append, are_apart, covers, merge }
import ./ticks { Tick, horizon, week }

// `open` has the spans of the first week. `totals[i]` is the open time in the first i of them.
pub type Week { open: List<Span>, totals: List<Tick> }
  claim are_apart(@open) and every span in @open { span.end <= week }
  claim @totals.size == @open.size + 1 and @totals[0] == 0
  claim every i, span in @open { @totals[i + 1] == @totals[i] + span.end - span.start }
  claim every i, span in @open { @totals[i] <= span.start }
  claim every total in @totals { total <= @totals[@open.size] }

pub spec fn Week.has(self, tick: Int) -> Bool { covers(@open, tick % week) }

pub spec fn Week.is_combination(self, first: Week, second: Week, operation: Operation) -> Bool {
  every tick: Tick {
    @has(tick) == operation.is_open(first.has(tick), second.has(tick))
  }
}

// The spans are within the first week. They may overlap, and come in any order.
pub fn Week.new(spans: [Span]) -> Week {
  proved require every span in spans { span.end <= week }

  claim every tick: Tick { result.has(tick) == covers(spans, tick % week) }

  open = merge(spans)
  prove every span in open { covers(open, span.end - 1) }
  Week.with_totals(open)
}

fn Week.with_totals(take open: List<Span>) -> Week {
  proved require are_apart(open) and every span in open { span.end <= week }

  claim result.open == open

  var totals: List<Tick> = [0]
  totals.reserve(open.size)
  for done, span in open {
    invariant totals.size == done + 1 and totals[0] == 0
    invariant every i in 0..done { totals[i + 1] == totals[i] + open[i].end - open[i].start }
    invariant every i in 0..done { totals[i] <= open[i].start }
    invariant every total in totals { total <= totals[done] }

    totals.push(totals[done] + (span.end - span.start))
  }

  Week { open, totals }
}

pub fn Week.always_open() -> Week {
  claim every tick: Tick { result.has(tick) }

  Week.new([Span { start: 0, end: week }])
}

pub fn Week.never_open() -> Week {
  claim every tick: Tick { not result.has(tick) }

  Week.new([])
}

pub fn Week.is_open(self, tick: Tick) -> Bool {
  claim result == @has(tick)

  place = tick % week
  @open.get(@first_ending_after(place)) is some(span) and span.start <= place
}

// Returns a later tick, up to which the hours stay as open or as closed as they are at `tick`.
pub fn Week.steady_until(self, tick: Tick) -> Tick {
  proved require tick < horizon

  claim tick < result and every later in tick..result { @has(later) == @has(tick) }

  if @open.is_empty() or @open[0] == (Span { start: 0, end: week }) { return horizon }

  place = tick % week
  tick - place + @run_from(place, @first_ending_after(place)).end
}

// Equal weeks have the same fingerprint, and others seldom do. Unlike a week, it's cheap as a key.
pub fn Week.fingerprint(self) -> Int {
  var mixed = 0
  for span in @open {
    mixed = mixed *% 1_000_003 +% (span.start *% 1_000_000_007 +% span.end)
  }

  mixed
}

// Whether any week stays the same when it's combined with this one, as the second of the two.
pub fn Week.changes_nothing_in(self, operation: Operation) -> Bool {
  @total() == if operation == :intersection { week } else { 0 }
}

// Goes through both weeks' spans once, with no search or sort. Uniting a rota does this for each
// person and each different mix of who's away, so it's where nearly all of that time goes.
pub fn Week.combine(self, other: Week, operation: Operation) -> Week {
  claim result.is_combination(self, other, operation)

  var open = List<Span>(), start: Tick = 0, left_index: Size = 0, right_index: Size = 0
  open.reserve(@open.size + other.open.size)
  while start < week {
    decreases week - start
    invariant start <= week and are_apart(open) and every span in open { span.end <= start }

    // Each index is what a search for `start` would give, which is why none is needed.
    invariant @is_first_ending_after(start, left_index)
    invariant other.is_first_ending_after(start, right_index)
    invariant every place in 0..start {
      covers(open, place) == operation.is_open(covers(@open, place), covers(other.open, place))
    }

    left = @run_from(start, left_index)
    right = other.run_from(start, right_index)
    end = min(left.end, right.end)
    if operation.is_open(left.is_open, right.is_open) { append(edit open, Span { start, end }) }
    if left.is_open and left.end == end { left_index += 1 }
    if right.is_open and right.end == end { right_index += 1 }
    start = end
  }

  Week.with_totals(open)
}

// Time in the first week that's all open or all closed.
data Run { is_open: Bool, end: Tick }

fn Week.run_from(self, place: Tick, index: Size) -> Run {
  proved require place < week and @is_first_ending_after(place, index)

  claim place < result.end <= week
  claim every later in place..result.end { covers(@open, later) == result.is_open }
  claim every later in place..result.end { @is_first_ending_after(later, index) }
  claim @is_first_ending_after(result.end, if result.is_open { index + 1 } else { index })

  span = @open.get(index) else return Run { is_open: false, end: week }
  if span.start <= place {
    Run { is_open: true, end: span.end }
  } else {
    Run { is_open: false, end: span.start }
  }
}

// Counts the open ticks before `tick`. Whole weeks are counted by one multiplication.
pub fn Week.count_before(self, tick: Tick) -> Tick {
  claim result <= tick

  tick / week * @total() + @count_in_first_week(tick % week)
}

// Counts the open ticks from `start` up to `end`.
pub inline fn Week.count_between(self, start: Tick, end: Tick) -> Int {
  claim result == @count_before(end) - @count_before(start)

  // Every holiday follows the closed week, so that's worth a shortcut.
  if @open.is_empty() { return 0 }
  @count_before(end) - @count_before(start)
}

// Finds the open tick that has `count` open ticks before it. Whole weeks are skipped by one
// division. `limit` is any tick that's known to be later.
pub fn Week.nth_open(self, count: Tick, limit: ProofOnly<Tick>) -> Tick {
  proved require count < @count_before(limit)

  claim result < limit and @has(result) and @count_before(result) == count

  rest = count % @total()
  index = @totals.partition_point(total => total <= rest) - 1
  place = @open[index].start + (rest - @totals[index])
  prove @count_in_first_week(place) == rest
  whole_weeks = count / @total()
  prove whole_weeks <= limit / week

  prove whole_weeks * week + place < horizon
  tick = whole_weeks * week + place
  proof @count_never_falls(limit, tick)
  tick
}

fn Week.total(self) -> Tick {
  claim result <= week

  @totals[@open.size]
}

fn Week.count_in_first_week(self, place: Tick) -> Tick {
  claim result <= place and result <= @total()

  index = @first_ending_after(place)
  span = @open.get(index) else return @total()
  @totals[index] + max(place - span.start, 0)
}

spec fn Week.is_first_ending_after(self, place: Int, index: Int) -> Bool {
  0 <= index <= @open.size and every i, span in @open { (span.end <= place) == (i < index) }
}

fn Week.first_ending_after(self, place: Tick) -> Size {
  claim @is_first_ending_after(place, result)

  @open.partition_point(span => span.end <= place)
}

// The count goes up by one after each open tick, and stays the same after each closed one.
pub proof fn Week.counts_one_tick(self, tick: Tick) {
  require tick < horizon

  claim @count_before(tick + 1) == @count_before(tick) + if @has(tick) { 1 } else { 0 }
}

pub proof fn Week.count_never_falls(self, earlier: Tick, later: Tick) {
  decreases later

  claim if earlier <= later {
    0 <= @count_before(later) - @count_before(earlier) <= later - earlier
  }

  if earlier < later {
    @count_never_falls(earlier, later - 1)
    @counts_one_tick(later - 1)
  }
}

pub proof fn Week.is_closed_if_none_counted(self, start: Tick, end: Tick) {
  claim if @count_before(start) == @count_before(end) {
    every tick in start..end { not @has(tick) }
  }

  if @count_before(start) == @count_before(end) {
    prove every tick in start..end { not @has(tick) } by {
      @count_never_falls(start, tick)
      @counts_one_tick(tick)
      @count_never_falls(tick + 1, end)
    }
  }
}

// Hours that lie within another week's have no more open time, and with as much they're the same.
pub proof fn Week.fills_if_as_many_counted(self, other: Week, start: Tick, end: Tick) {
  require start <= end
  decreases end

  spec spare = other.count_between(start, end) - @count_between(start, end)

  claim if (every tick in start..end { other.has(tick) or not @has(tick) }) {
    spare >= 0 and (spare > 0 or every tick in start..end { @has(tick) == other.has(tick) })
  }

  // The last tick adds at least as much to the other's count, and more if they differ there.
  if start < end {
    @fills_if_as_many_counted(other, start, end - 1)
    @counts_one_tick(end - 1)
    other.counts_one_tick(end - 1)
  }
}
