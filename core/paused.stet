// A timeline's open time, less some paused spans. Making a timeline without them would copy every
// era, so these functions ask the one that there is, a few times for each pause.

import ./spans { Span, are_apart, covers, total_length }
import ./ticks { Tick, horizon }
import ./timeline { Timeline }

// The ticks from `start` up to `end` that are open and not paused, counted one by one.
pub spec fn open_ticks(timeline: Timeline, pauses: [Span], start: Int, end: Int) -> Int {
  range_list(start, end).count(tick => timeline.has(tick) and not covers(pauses, tick))
}

// The open ticks before `tick` that the pauses take away.
spec fn lost_before(timeline: Timeline, pauses: [Span], tick: Int) -> Int {
  timeline.open_ticks(0, tick) - open_ticks(timeline, pauses, 0, tick)
}

// The clock runs in a gap before each pause, and in one more after the last.
spec fn gap_start(pauses: [Span], index: Int) -> Int {
  if 0 < index <= pauses.size { pauses[index - 1].end } else { 0 }
}

spec fn gap_end(pauses: [Span], index: Int) -> Int {
  if 0 <= index < pauses.size { pauses[index].start } else { horizon }
}

// Counts the ticks before `tick` that are open and not paused.
pub fn count_before(timeline: Timeline, pauses: [Span], tick: Tick) -> Int {
  proved require are_apart(pauses)

  claim result == open_ticks(timeline, pauses, 0, tick)

  var count: Int = timeline.count_before(tick)
  for done, pause in pauses {
    invariant count
      == timeline.open_ticks(0, tick)
        - lost_before(timeline, pauses, min(gap_start(pauses, done), tick))

    proof gap_loses_nothing(
      timeline,
      pauses,
      done,
      min(gap_start(pauses, done), tick),
      min(pause.start, tick),
    )
    if pause.start >= tick { break }
    proof pause_loses_all(timeline, pauses, done, pause.start, min(pause.end, tick))
    count -= timeline.count_before(min(pause.end, tick)) - timeline.count_before(pause.start)
  }

  proof gap_loses_nothing(timeline, pauses, pauses.size, gap_start(pauses, pauses.size), tick)
  count
}

// Finds the tick that's open and not paused, and has `count` such ticks before it, if there is one.
pub fn nth_open(timeline: Timeline, pauses: [Span], count: Int) -> Tick? {
  proved require are_apart(pauses), 0 <= count <= 1 << 61

  claim (result is none) == (count >= open_ticks(timeline, pauses, 0, horizon))
  claim if result is some(tick) {
    tick < horizon
      and timeline.has(tick)
      and not covers(pauses, tick)
      and open_ticks(timeline, pauses, 0, tick) == count
  }

  // Each pause that's reached pushes the answer back, and so may bring the next one within reach.
  var pushed_back = count
  spec var passed = 0
  for done, pause in pauses {
    invariant pushed_back == count + lost_before(timeline, pauses, gap_start(pauses, done))
    invariant pushed_back >= timeline.open_ticks(0, gap_start(pauses, done))

    open_before = timeline.count_before(pause.start)
    if pushed_back < open_before { break }
    proof gap_loses_nothing(timeline, pauses, done, gap_start(pauses, done), pause.start)
    proof pause_loses_all(timeline, pauses, done, pause.start, pause.end)
    pushed_back += timeline.count_before(pause.end) - open_before
    spec passed += 1
  }

  found = timeline.nth_open(pushed_back)
  proof gap_loses_nothing(
    timeline,
    pauses,
    passed,
    gap_start(pauses, passed),
    gap_end(pauses, passed),
  )
  proof timeline.splits_at(0, gap_end(pauses, passed), horizon)
  proof splits_at(timeline, pauses, 0, gap_end(pauses, passed), horizon)
  prove if found is some(tick) {
    gap_start(pauses, passed) <= tick < gap_end(pauses, passed)
      and open_ticks(timeline, pauses, 0, tick) == count
      and count < open_ticks(timeline, pauses, 0, horizon)
  } by {
    if found is some(tick) {
      timeline.splits_at(0, tick, tick + 1)
      timeline.splits_at(0, tick + 1, gap_start(pauses, passed))
      timeline.splits_at(0, gap_end(pauses, passed), tick)
      gap_loses_nothing(timeline, pauses, passed, gap_start(pauses, passed), tick)
    }
  }

  found
}

// Whether open time keeps coming after the horizon. A pause that reaches the horizon has no end.
pub fn runs_forever(timeline: Timeline, pauses: [Span]) -> Bool {
  proved require are_apart(pauses)

  claim result == (not covers(pauses, horizon - 1) and timeline.opens_in_last_week())

  pauses.last()?.end != horizon and timeline.opens_in_last_week()
}

// Whether open time goes back forever before tick 0. A pause from that tick has no beginning.
pub fn has_always_run(timeline: Timeline, pauses: [Span]) -> Bool {
  proved require are_apart(pauses)

  claim result == (not covers(pauses, 0) and timeline.opens_in_first_week())

  pauses.first()?.start != 0 and timeline.opens_in_first_week()
}

// Lists the time from `start` up to `end` that's open and not paused. What's inside a pause is
// never listed, so a long one costs no more than a short one.
pub fn open_spans(timeline: Timeline, pauses: [Span], start: Tick, end: Tick) -> List<Span> {
  proved require are_apart(pauses)

  claim terminates
  claim are_apart(result) and every span in result { start <= span.start and span.end <= end }
  claim every tick in start..end {
    covers(result, tick) == (timeline.has(tick) and not covers(pauses, tick))
  }

  claim total_length(result) == open_ticks(timeline, pauses, start, end)

  var open = List<Span>(), reached = start
  spec var passed = 0
  for done, pause in pauses {
    invariant passed == done and reached == max(start, gap_start(pauses, done))
    invariant lists_exactly(open, timeline, pauses, start, min(reached, end))

    if pause.start >= end { break }
    gap = timeline.open_spans(reached, pause.start)
    proof adds_gap(open, gap, timeline, pauses, done, start, reached, pause.start)
    open.append(gap)
    proof adds_pause(
      open,
      timeline,
      pauses,
      done,
      start,
      max(reached, pause.start),
      min(max(reached, pause.end), end),
    )
    reached = max(reached, pause.end)
    spec passed += 1
  }

  rest = timeline.open_spans(reached, end)
  proof adds_gap(open, rest, timeline, pauses, passed, start, reached, end)
  open.append(rest)
  open
}

spec fn lists_exactly(
  spans: [Span],
  timeline: Timeline,
  pauses: [Span],
  start: Int,
  end: Int,
) -> Bool {
  are_apart(spans)
    and (every span in spans { start <= span.start and span.end <= end })
    and (every tick in start..end {
      covers(spans, tick) == (timeline.has(tick) and not covers(pauses, tick))
    })
    and total_length(spans) == open_ticks(timeline, pauses, start, end)
}

// An exact list stays so when the open spans of the next gap are put after it.
proof fn adds_gap(
  open: [Span],
  gap: [Span],
  timeline: Timeline,
  pauses: [Span],
  index: Int,
  start: Int,
  cut: Int,
  end: Int,
) {
  require are_apart(pauses), 0 <= index <= pauses.size, start <= cut
  require gap_start(pauses, index) <= cut and end <= gap_end(pauses, index)
  require are_apart(gap) and every span in gap { cut <= span.start and span.end <= end }
  require every tick in cut..end { covers(gap, tick) == timeline.has(tick) }
  require total_length(gap) == timeline.open_ticks(cut, end)
  require every span in open { span.end < cut }

  claim if cut <= end and lists_exactly(open, timeline, pauses, start, cut) {
    lists_exactly(open + gap, timeline, pauses, start, end)
  }

  claim if cut >= end { gap.is_empty() }

  gap_loses_nothing(timeline, pauses, index, cut, end)
}

// It stays so through a pause too, with nothing added.
proof fn adds_pause(
  open: [Span],
  timeline: Timeline,
  pauses: [Span],
  index: Int,
  start: Int,
  cut: Int,
  end: Int,
) {
  require 0 <= index < pauses.size, lists_exactly(open, timeline, pauses, start, cut)

  claim if start <= cut <= end and pauses[index].start <= cut and end <= pauses[index].end {
    lists_exactly(open, timeline, pauses, start, end)
  }
}

pub proof fn splits_at(timeline: Timeline, pauses: [Span], start: Int, cut: Int, end: Int) {
  claim if start <= cut <= end {
    open_ticks(timeline, pauses, start, end)
      == open_ticks(timeline, pauses, start, cut) + open_ticks(timeline, pauses, cut, end)
  }
}

// A tick that counts comes before another tick exactly when its count is lower.
pub proof fn counts_keep_order(timeline: Timeline, pauses: [Span], tick: Int, other: Int) {
  require tick >= 0, other >= 0, timeline.has(tick), not covers(pauses, tick)

  claim (tick < other)
    == (open_ticks(timeline, pauses, 0, tick) < open_ticks(timeline, pauses, 0, other))
  claim open_ticks(timeline, pauses, 0, tick + 1) == open_ticks(timeline, pauses, 0, tick) + 1

  splits_at(timeline, pauses, 0, other, tick)
}

proof fn gap_loses_nothing(timeline: Timeline, pauses: [Span], index: Int, start: Int, end: Int) {
  require are_apart(pauses), 0 <= index <= pauses.size

  claim if gap_start(pauses, index) <= start <= end <= gap_end(pauses, index) {
    (every tick in start..end { not covers(pauses, tick) })
      and open_ticks(timeline, pauses, start, end) == timeline.open_ticks(start, end)
      and lost_before(timeline, pauses, end) == lost_before(timeline, pauses, start)
  }
}

proof fn pause_loses_all(timeline: Timeline, pauses: [Span], index: Int, start: Int, end: Int) {
  require 0 <= index < pauses.size

  claim if pauses[index].start <= start <= end <= pauses[index].end {
    open_ticks(timeline, pauses, start, end) == 0
      and open_ticks(timeline, pauses, 0, end) == open_ticks(timeline, pauses, 0, start)
  }
}
