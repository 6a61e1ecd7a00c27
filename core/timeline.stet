// Open hours over all of time, as a series of eras. Each era follows one set of weekly hours.

import ./operation { Operation }
import ./spans { Span, append, are_apart, covers, merge, total_length }
import ./ticks { Tick, horizon }
import ./week { Week }

// `week` is an index into the timeline's weeks, since many eras follow the same hours.
// `open_before` counts the open ticks in all the earlier eras.
type Era { start: Tick, end: Tick, week: Size, open_before: Tick } where start < end

pub type Timeline { weeks: List<Week>, eras: List<Era> }
  claim are_sound(@eras, @weeks) and end_of(@eras) == horizon

// The eras follow each other from tick 0 with no gaps, and their counts are right.
spec fn are_sound(eras: [Era], weeks: [Week]) -> Bool {
  (every era in eras { era.week < weeks.size and era.open_before <= era.start })
    and (every j in 0..eras.size {
      every i in 0..j { eras[i].end <= eras[j].start }
    })
    and (eras.size == 0 or (eras[0].start == 0 and eras[0].open_before == 0))
    and every i in 1..eras.size {
      eras[i].start == eras[i - 1].end
        and eras[i].open_before
          == eras[i - 1].count_before(eras[i - 1].end, weeks[eras[i - 1].week])
    }
}

spec fn end_of(eras: [Era]) -> Int {
  if eras.size == 0 { 0 } else { eras[eras.size - 1].end }
}

pub spec fn Timeline.has(self, tick: Int) -> Bool {
  opaque

  open_in(@eras, @weeks, tick)
}

spec fn open_in(eras: [Era], weeks: [Week], tick: Int) -> Bool {
  any era in eras {
    era.start <= tick < era.end and era.week < weeks.size and weeks[era.week].has(tick)
  }
}

// What open time means: the ticks from `start` up to `end` that are open, counted one by one.
pub spec fn Timeline.open_ticks(self, start: Int, end: Int) -> Int {
  range_list(start, end).count(tick => @has(tick))
}

pub fn Timeline.repeating(week: Week) -> Timeline {
  claim every tick in 0..horizon { result.has(tick) == week.has(tick) }

  Timeline { weeks: [week], eras: [Era { start: 0, end: horizon, week: 0, open_before: 0 }] }
}

// Open in these spans and never else. They may overlap, and come in any order.
pub fn Timeline.during(spans: [Span]) -> Timeline {
  claim every tick in 0..horizon { result.has(tick) == covers(spans, tick) }

  weeks: List<Week> = [Week.never_open(), Week.always_open()]
  closed = 0
  open = 1
  merged = merge(spans)
  var eras = List<Era>(), reached: Tick = 0
  for done, span in merged {
    invariant are_sound(eras, weeks) and end_of(eras) == reached
    invariant reached == if done == 0 { 0 } else { merged[done - 1].end }
    invariant every tick in 0..reached { open_in(eras, weeks, tick) == covers(merged, tick) }

    if reached < span.start { add_era(edit eras, weeks, span.start, closed) }
    add_era(edit eras, weeks, span.end, open)
    reached = span.end
  }

  if reached < horizon { add_era(edit eras, weeks, horizon, closed) }
  Timeline { weeks, eras }
}

// A new era starts only where the hours change. Each pair of weeks is combined just once, and equal
// results are kept once, so a holiday costs the same however detailed the weekly hours are.
pub fn Timeline.combine(self, other: Timeline, operation: Operation) -> Timeline {
  claim terminates
  claim every tick in 0..horizon {
    result.has(tick) == operation.is_open(@has(tick), other.has(tick))
  }

  var weeks = List<Week>(), eras = List<Era>()
  var by_fingerprint = Map<Int, Size>(), combined = Map<(Size, Size), Size>()
  var mismatches = Mismatches()
  var start: Tick = 0, left_index: Size = 0, right_index: Size = 0
  while start < horizon {
    decreases horizon - start
    invariant are_sound(eras, weeks) and end_of(eras) == start
    invariant start == horizon
      or @is_in_era(start, left_index) and other.is_in_era(start, right_index)
    invariant every pair, index in combined {
      pair.0 < @weeks.size
        and pair.1 < other.weeks.size
        and index < weeks.size
        and weeks[index].is_combination(@weeks[pair.0], other.weeks[pair.1], operation)
    }

    invariant are_mismatches(mismatches, weeks)
    invariant every tick in 0..start {
      open_in(eras, weeks, tick) == operation.is_open(@has(tick), other.has(tick))
    }

    left = @eras[left_index]
    right = other.eras[right_index]
    pair = (left.week, right.week)
    week = combined.get(pair) else {
      hours = @weeks[left.week].combine(other.weeks[right.week], operation)
      alike = copy by_fingerprint.get_or_insert(hours.fingerprint(), weeks.size)
      index = if alike < weeks.size and weeks[alike] == hours { alike } else { weeks.size }
      if index == weeks.size { weeks.push(hours) }
      combined[pair] = index
      index
    }

    end = min(left.end, right.end)
    proof @follows_era(left_index)
    proof other.follows_era(right_index)

    // Away from a change, two eras are as they were in this timeline, which couldn't join them.
    is_as_before = end == left.end
      and left_index > 0
      and eras.last() is some(last)
      and last.start == @eras[left_index - 1].start
      and right.start <= last.start
      and other.weeks[right.week].changes_nothing_in(operation)
    if is_as_before {
      add_era(edit eras, weeks, end, week)
    } else {
      join_era(edit eras, weeks, edit mismatches, end, week)
    }

    if left.end == end { left_index += 1 }
    if right.end == end { right_index += 1 }
    start = end
  }

  if are_all_used(weeks, eras) {
    Timeline { weeks, eras }
  } else {
    without_unused_weeks(eras, weeks)
  }
}

pub fn Timeline.is_open(self, tick: Tick) -> Bool {
  proved require tick < horizon

  claim result == @has(tick)

  @weeks[@era_at(tick).week].is_open(tick)
}

// Counts the open ticks before `tick`, with one search among the eras and two in a week.
pub fn Timeline.count_before(self, tick: Tick) -> Tick {
  claim result == @open_ticks(0, tick)

  index = @era_index(tick)
  era = @eras[index]
  proof @counts_within_era(index, tick)
  era.count_before(tick, @weeks[era.week])
}

// Finds the open tick that has `count` open ticks before it, if there are that many.
pub fn Timeline.nth_open(self, count: Int) -> Tick? {
  proved require count >= 0

  claim (result is none) == (count >= @open_ticks(0, horizon))
  claim if result is some(tick) {
    tick < horizon and @has(tick) and @open_ticks(0, tick) == count
  }

  index = @eras.partition_point(era => era.open_before <= count) - 1
  era = @eras[index]
  week = @weeks[era.week]
  proof @counts_within_era(index, era.end)
  if count >= era.count_before(era.end, week) { return none }

  tick =
    week.nth_open(week.count_before(era.start) + (count - era.open_before), proof_only(era.end))
  proof week.count_never_falls(tick + 1, era.start)
  proof week.counts_one_tick(tick)
  proof @counts_within_era(index, tick)
  tick
}

// The first week stands for all the weeks before it, and the last for all the weeks after it.
pub fn Timeline.opens_in_first_week(self) -> Bool {
  claim result == (@open_ticks(0, ticks.week) > 0)

  @count_before(ticks.week) > 0
}

pub fn Timeline.opens_in_last_week(self) -> Bool {
  claim result == (@open_ticks(horizon - ticks.week, horizon) > 0)

  @count_before(horizon - ticks.week) < @count_before(horizon)
}

// Lists the open time from `start` up to `end`. A span carries on across weeks and eras, and takes
// a few steps however many it crosses. So does the gap between two spans.
pub fn Timeline.open_spans(self, start: Tick, end: Tick) -> List<Span> {
  claim terminates
  claim are_apart(result) and every span in result { start <= span.start and span.end <= end }
  claim every tick in start..end { covers(result, tick) == @has(tick) }
  claim total_length(result) == @open_ticks(start, end)

  var open = List<Span>(), reached = start
  while reached < end {
    decreases end - reached
    invariant start <= reached <= max(start, end) and are_apart(open)
    invariant every span in open { start <= span.start and span.end <= reached }

    // The spans so far are exactly the open time that has been passed.
    invariant every tick in start..reached { covers(open, tick) == @has(tick) }

    // No tick has been counted twice.
    invariant total_length(open) == @open_ticks(start, reached)

    next = min(end, @steady_until(reached))
    if @is_open(reached) { append(edit open, Span { start: reached, end: next }) }
    reached = next
  }

  open
}

fn Timeline.steady_until(self, tick: Tick) -> Tick {
  proved require tick < horizon

  claim tick < result and every later in tick..result { @has(later) == @has(tick) }

  index = @era_index(tick)
  era = @eras[index]
  week = @weeks[era.week]
  proof @follows_era(index)
  until = week.steady_until(tick)
  if until < era.end { until } else { @skip_steady_eras(index, week.is_open(tick)) }
}

// Passes the eras after this one for as long as they're wholly open, or wholly closed, and returns
// the end of the last. Their counts show how far that is, so it takes one search.
fn Timeline.skip_steady_eras(self, index: Size, is_open: Bool) -> Tick {
  proved require index < @eras.size

  claim @eras[index].end <= result
  claim every tick in @eras[index].end..result { @has(tick) == is_open }

  // Most often there's none to pass, and the search isn't needed.
  later = @eras[index + 1..]
  if later.size < 2 or not later[0].is_steady_up_to(later[1], is_open) { return @eras[index].end }

  passed = later.partition_point(era => later[0].is_steady_up_to(era, is_open)) - 1
  proof @counts_within_era(index + 1, later[0].start)
  proof @counts_within_era(index + 1 + passed, later[passed].start)
  proof @none_or_all(later[0].start, later[passed].start, is_open)
  later[passed].start
}

// Whether all the time from this era's start to a later one's is open, or all of it is closed.
fn Era.is_steady_up_to(self, later: Era, is_open: Bool) -> Bool {
  later.open_before - @open_before == if is_open { later.start - @start } else { 0 }
}

fn Timeline.era_at(self, tick: Tick) -> Era { @eras[@era_index(tick)] }

fn Timeline.era_index(self, tick: Tick) -> Size {
  claim result < @eras.size and @eras[result].start <= tick <= @eras[result].end
  claim tick < @eras[result].end or tick == horizon

  @eras.partition_point(era => era.start <= tick) - 1
}

// For each pair of weeks that has been compared, the hours in which just one of them is open.
type Mismatches = Map<(Size, Size), Week>

spec fn are_mismatches(mismatches: Mismatches, weeks: [Week]) -> Bool {
  every pair, hours in mismatches {
    pair.0 < weeks.size
      and pair.1 < weeks.size
      and hours.is_combination(weeks[pair.0], weeks[pair.1], :mismatch)
  }
}

// Whether two of the weeks have the same hours from `start` up to `end`, whatever they have at
// other times. Only the first question about a pair takes longer if their hours are detailed.
inline fn agree(
  weeks: [Week],
  edit mismatches: Mismatches,
  pair: (Size, Size),
  start: Tick,
  end: Tick,
) -> Bool {
  proved require are_mismatches(mismatches, weeks) and start <= end
  proved require pair.0 < weeks.size and pair.1 < weeks.size

  claim are_mismatches(mismatches, weeks)
  claim if result {
    every tick in start..end { weeks[pair.0].has(tick) == weeks[pair.1].has(tick) }
  }

  if pair.0 == pair.1 { return true }

  // Equal weeks are kept once, so these two differ at some time in every week.
  if end - start >= ticks.week { return false }
  one = weeks[pair.0]
  another = weeks[pair.1]
  if one.count_between(start, end) != another.count_between(start, end) { return false }
  mismatch = mismatches.get_or_insert_by(pair, () => one.combine(another, :mismatch))
  proof mismatch.is_closed_if_none_counted(start, end)
  mismatch.count_between(start, end) == 0
}

// Adds time as `add_era` does, but makes one era of neighbors that one week describes. So when a
// booking is cancelled, its 20 open minutes become part of the office's hours again.
inline fn join_era(
  edit eras: List<Era>,
  weeks: [Week],
  edit mismatches: Mismatches,
  end: Tick,
  week: Size,
) {
  proved require are_sound(eras, weeks) and end_of(eras) < end and week < weeks.size
  proved require are_mismatches(mismatches, weeks)

  claim are_sound(eras, weeks) and end_of(eras) == end and are_mismatches(mismatches, weeks)
  claim every tick in 0..end {
    open_in(eras, weeks, tick)
      == if tick < end_of(old eras) {
        open_in(old eras, weeks, tick)
      } else {
        weeks[week].has(tick)
      }
  }

  if eras.last() is some(last) and agree(weeks, edit mismatches, (last.week, week), last.end, end) {
    drop_last_era(edit eras, weeks)
    add_era(edit eras, weeks, end, last.week)
    return
  }

  while eras.last() is some(last) {
    decreases eras.size
    invariant end_of(eras) <= end_of(old eras)
    invariant every tick in 0..end_of(old eras) {
      open_in(old eras, weeks, tick)
        == if tick < end_of(eras) { open_in(eras, weeks, tick) } else { weeks[week].has(tick) }
    }

    // After a holiday the same hours go on, and they were compared with it when it was added.
    if eras.size >= 2 and eras[eras.size - 2].week == week { break }
    if not agree(weeks, edit mismatches, (last.week, week), last.start, last.end) { break }
    drop_last_era(edit eras, weeks)
  }

  add_era(edit eras, weeks, end, week)
}

fn drop_last_era(edit eras: List<Era>, weeks: [Week]) {
  proved require are_sound(eras, weeks) and eras.size > 0

  spec last = old eras[eras.size - 1]

  claim are_sound(eras, weeks) and end_of(eras) == last.start and eras.size < (old eras).size
  claim every tick in 0..last.end {
    open_in(old eras, weeks, tick)
      == if tick < last.start { open_in(eras, weeks, tick) } else { weeks[last.week].has(tick) }
  }

  eras.pop()
}

// Joining eras can leave weeks that none of them follows. Most often the first few show that it
// hasn't.
fn are_all_used(weeks: [Week], eras: [Era]) -> Bool {
  proved require are_sound(eras, weeks)

  var is_used = List.filled(weeks.size, false), unused: Int = weeks.size
  for era in eras {
    if not replace(edit is_used[era.week], true) { unused -= 1 }
    if unused == 0 { return true }
  }

  false
}

fn without_unused_weeks(eras: [Era], take weeks: List<Week>) -> Timeline {
  proved require are_sound(eras, weeks) and end_of(eras) == horizon

  claim every tick in 0..horizon { result.has(tick) == open_in(eras, old weeks, tick) }

  var used = List<Week>(), new_index = Map<Size, Size>()
  for done, era in eras {
    invariant every before, index in new_index {
      before < weeks.size and index < used.size and identical(used[index], (old weeks)[before])
    }

    invariant weeks.size == (old weeks).size
    invariant every i in 0..weeks.size { new_index.has(i) or identical(weeks[i], (old weeks)[i]) }

    invariant every i in 0..done { new_index.has(eras[i].week) }

    if not new_index.has(era.week) {
      new_index[era.week] = used.size
      used.push(replace(edit weeks[era.week], Week.never_open()))
    }
  }

  renumbered = eras.map(era => Era { ..era, week: new_index[era.week] })
  prove every i, era in eras {
    renumbered[i].week < used.size and identical(used[renumbered[i].week], (old weeks)[era.week])
  }

  Timeline { weeks: used, eras: renumbered }
}

// Adds an era that runs from where the others end.
inline fn add_era(edit eras: List<Era>, weeks: [Week], end: Tick, week: Size) {
  proved require are_sound(eras, weeks) and end_of(eras) < end and week < weeks.size

  claim are_sound(eras, weeks) and end_of(eras) == end
  claim every tick in 0..end {
    open_in(eras, weeks, tick)
      == if tick < end_of(old eras) {
        open_in(old eras, weeks, tick)
      } else {
        weeks[week].has(tick)
      }
  }

  last = eras.last() else return eras.push(Era { start: 0, end, week, open_before: 0 })
  proof weeks[last.week].count_never_falls(last.start, last.end)
  eras.push(Era {
    start: last.end,
    end,
    week,
    open_before: last.count_before(last.end, weeks[last.week]),
  })
}

spec fn Timeline.is_in_era(self, tick: Int, index: Int) -> Bool {
  0 <= index < @eras.size and @eras[index].start <= tick < @eras[index].end
}

proof fn Timeline.follows_era(self, index: Size) {
  require index < @eras.size

  claim every tick in @eras[index].start..@eras[index].end {
    @has(tick) == @weeks[@eras[index].week].has(tick)
  }
}

inline fn Era.count_before(self, tick: Tick, week: Week) -> Int {
  @open_before + week.count_between(@start, tick)
}

proof fn Timeline.counts_within_era(self, index: Size, tick: Tick) {
  require index < @eras.size and @eras[index].start <= tick <= @eras[index].end
  decreases (index, tick)

  claim @eras[index].count_before(tick, @weeks[@eras[index].week]) == @open_ticks(0, tick)

  era = @eras[index]
  if tick > era.start {
    @counts_within_era(index, tick - 1)
    @weeks[era.week].counts_one_tick(tick - 1)
  } else if index > 0 {
    @counts_within_era(index - 1, tick)
  }
}

pub proof fn Timeline.splits_at(self, start: Int, cut: Int, end: Int) {
  claim if start <= cut <= end {
    @open_ticks(start, end) == @open_ticks(start, cut) + @open_ticks(cut, end)
  }
}

proof fn Timeline.none_or_all(self, start: Int, end: Int, is_open: Bool) {
  require start <= end and @open_ticks(start, end) == if is_open { end - start } else { 0 }
  decreases end - start

  claim every tick in start..end { @has(tick) == is_open }

  if start < end { @none_or_all(start, end - 1, is_open) }
}
