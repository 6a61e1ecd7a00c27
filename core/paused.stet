// A timeline's open time, less some paused spans. Making a timeline without them would copy every
// era, so these functions ask the one that there is, a few times for each pause.

import ./spans { Span, are_apart, covers, total_length }
import ./ticks { Tick, horizon }
import ./timeline { Timeline }

// The ticks from `start` up to `end` that are open and not paused, counted one by one.
pub spec fn open_ticks(timeline: Timeline, pauses: [Span], start: Int, end: Int) -> Int {
  range_list(start, end).count(tick => timeline.has(tick) and not covers(pauses, tick))
}

// Counts the ticks before `tick` that are open and not paused.
pub fn count_before(timeline: Timeline, pauses: [Span], tick: Tick) -> Int {
  proved require are_apart(pauses)

  claim result == open_ticks(timeline, pauses, 0, tick)

  var count: Int = timeline.count_before(tick)
  for pause in pauses {
    if pause.start >= tick { break }
    count -= timeline.count_before(min(pause.end, tick)) - timeline.count_before(pause.start)
  }

  count
}

// Finds the tick that's open and not paused, and has `count` such ticks before it, if there is one.
pub fn nth_open(timeline: Timeline, pauses: [Span], count: Int) -> Tick? {
  proved require are_apart(pauses), 0 <= count <= 1 << 61

  claim (result is none) == (count >= open_ticks(timeline, pauses, 0, horizon))
  claim if result is some(tick) {
    tick < horizon
      and timeline.has(tick)
      and not covers(pauses, tick)
      and open_ticks(timeline, pauses, 0, tick) == count
  }

  // Each pause that's reached pushes the answer back, and so may bring the next one within reach.
  var pushed_back = count
  for pause in pauses {
    open_before = timeline.count_before(pause.start)
    if pushed_back < open_before { break }
    pushed_back += timeline.count_before(pause.end) - open_before
  }

  timeline.nth_open(pushed_back)
}

// Lists the time from `start` up to `end` that's open and not paused. What's inside a pause is
// never listed, so a long one costs no more than a short one.
pub fn open_spans(timeline: Timeline, pauses: [Span], start: Tick, end: Tick) -> List<Span> {
  proved require are_apart(pauses)

  claim terminates
  claim are_apart(result) and every span in result { start <= span.start and span.end <= end }
  claim every tick in start..end {
    covers(result, tick) == (timeline.has(tick) and not covers(pauses, tick))
  }

  claim total_length(result) == open_ticks(timeline, pauses, start, end)

  var open = List<Span>(), reached = start
  for pause in pauses {
    if pause.start >= end { break }
    open.append(timeline.open_spans(reached, pause.start))
    reached = max(reached, pause.end)
  }

  open.append(timeline.open_spans(reached, end))
  open
}
