// Asking a timeline when it's open, and for how long.

part of timeline

pub fn Timeline.is_open(self, tick: Tick) -> Bool {
  proved require tick < horizon

  claim result == @has(tick)

  @weeks[@era_at(tick).week].is_open(tick)
}

// Counts the open ticks before `tick`, with one search among the eras and two in a week.
pub fn Timeline.count_before(self, tick: Tick) -> Tick {
  claim result == @open_ticks(0, tick)

  index = @era_index(tick)
  era = @eras[index]
  proof @counts_within_era(index, tick)
  era.count_before(tick, @weeks[era.week])
}

// Finds the open tick that has `count` open ticks before it, if there are that many.
pub fn Timeline.nth_open(self, count: Int) -> Tick? {
  proved require count >= 0

  claim (result is none) == (count >= @open_ticks(0, horizon))
  claim if result is some(tick) {
    tick < horizon and @has(tick) and @open_ticks(0, tick) == count
  }

  index = @eras.partition_point(era => era.open_before <= count) - 1
  era = @eras[index]
  week = @weeks[era.week]
  proof @counts_within_era(index, era.end)
  if count >= era.count_before(era.end, week) { return none }

  tick =
    week.nth_open(week.count_before(era.start) + (count - era.open_before), proof_only(era.end))
  proof week.count_never_falls(tick + 1, era.start)
  proof week.counts_one_tick(tick)
  proof @counts_within_era(index, tick)
  tick
}

// The first week stands for all the weeks before it, and the last for all the weeks after it.
pub fn Timeline.opens_in_first_week(self) -> Bool {
  claim result == (@open_ticks(0, ticks.week) > 0)

  @count_before(ticks.week) > 0
}

pub fn Timeline.opens_in_last_week(self) -> Bool {
  claim result == (@open_ticks(horizon - ticks.week, horizon) > 0)

  @count_before(horizon - ticks.week) < @count_before(horizon)
}

// Lists the open time from `start` up to `end`. A span carries on across weeks and eras, and takes
// a few steps however many it crosses. So does the gap between two spans.
pub fn Timeline.open_spans(self, start: Tick, end: Tick) -> List<Span> {
  claim terminates
  claim are_apart(result) and every span in result { start <= span.start and span.end <= end }
  claim every tick in start..end { covers(result, tick) == @has(tick) }
  claim total_length(result) == @open_ticks(start, end)

  var open = List<Span>(), reached = start
  while reached < end {
    decreases end - reached
    invariant start <= reached <= max(start, end) and are_apart(open)
    invariant every span in open { start <= span.start and span.end <= reached }

    // The spans so far are exactly the open time that has been passed.
    invariant every tick in start..reached { covers(open, tick) == @has(tick) }

    // No tick has been counted twice.
    invariant total_length(open) == @open_ticks(start, reached)

    next = min(end, @steady_until(reached))
    if @is_open(reached) { append(edit open, Span { start: reached, end: next }) }
    reached = next
  }

  open
}

fn Timeline.steady_until(self, tick: Tick) -> Tick {
  proved require tick < horizon

  claim tick < result and every later in tick..result { @has(later) == @has(tick) }

  index = @era_index(tick)
  era = @eras[index]
  week = @weeks[era.week]
  proof @follows_era(index)
  until = week.steady_until(tick)
  if until < era.end { until } else { @skip_steady_eras(index, week.is_open(tick)) }
}

// Passes the eras after this one for as long as they're wholly open, or wholly closed, and returns
// the end of the last. Their counts show how far that is, so it takes one search.
fn Timeline.skip_steady_eras(self, index: Size, is_open: Bool) -> Tick {
  proved require index < @eras.size

  claim @eras[index].end <= result
  claim every tick in @eras[index].end..result { @has(tick) == is_open }

  // Most often there's none to pass, and the search isn't needed.
  later = @eras[index + 1..]
  if later.size < 2 or not later[0].is_steady_up_to(later[1], is_open) { return @eras[index].end }

  passed = later.partition_point(era => later[0].is_steady_up_to(era, is_open)) - 1
  proof @counts_within_era(index + 1, later[0].start)
  proof @counts_within_era(index + 1 + passed, later[passed].start)
  proof @none_or_all(later[0].start, later[passed].start, is_open)
  later[passed].start
}

// Whether all the time from this era's start to a later one's is open, or all of it is closed.
fn Era.is_steady_up_to(self, later: Era, is_open: Bool) -> Bool {
  later.open_before - @open_before == if is_open { later.start - @start } else { 0 }
}

fn Timeline.era_at(self, tick: Tick) -> Era { @eras[@era_index(tick)] }

fn Timeline.era_index(self, tick: Tick) -> Size {
  claim result < @eras.size and @eras[result].start <= tick <= @eras[result].end
  claim tick < @eras[result].end or tick == horizon

  @eras.partition_point(era => era.start <= tick) - 1
}

proof fn Timeline.counts_within_era(self, index: Size, tick: Tick) {
  require index < @eras.size and @eras[index].start <= tick <= @eras[index].end
  decreases (index, tick)

  claim @eras[index].count_before(tick, @weeks[@eras[index].week]) == @open_ticks(0, tick)

  era = @eras[index]
  if tick > era.start {
    @counts_within_era(index, tick - 1)
    @weeks[era.week].counts_one_tick(tick - 1)
  } else if index > 0 {
    @counts_within_era(index - 1, tick)
  }
}

pub proof fn Timeline.splits_at(self, start: Int, cut: Int, end: Int) {
  claim if start <= cut <= end {
    @open_ticks(start, end) == @open_ticks(start, cut) + @open_ticks(cut, end)
  }
}

proof fn Timeline.none_or_all(self, start: Int, end: Int, is_open: Bool) {
  require start <= end and @open_ticks(start, end) == if is_open { end - start } else { 0 }
  decreases end - start

  claim every tick in start..end { @has(tick) == is_open }

  if start < end { @none_or_all(start, end - 1, is_open) }
}
