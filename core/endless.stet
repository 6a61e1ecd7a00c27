// What a timeline means on a clock with no first or last year. That's what a refusal speaks of when
// it says "never". This file is only here for claims and their proofs.

import ./ticks { horizon, week }
import ./timeline { Timeline }

// Unlike a LocalMoment's, this tick can be any integer, however large or negative.
pub spec data EndlessMoment { tick: Int }

// A timeline's first week repeats forever before it, and its last week forever after it.
pub spec fn is_open(timeline: Timeline, tick: Int) -> Bool { timeline.has(stand_in(tick)) }

spec fn stand_in(tick: Int) -> Int {
  claim 0 <= result < horizon

  if tick < 0 { return (tick % week + week) % week }
  if tick >= horizon { return horizon - week + tick % week }
  tick
}

pub spec fn open_ticks(timeline: Timeline, start: Int, end: Int) -> Int {
  range_list(start, end).count(tick => is_open(timeline, tick))
}

pub spec fn has_enough_after(timeline: Timeline, start: Int, count: Int) -> Bool {
  any end: EndlessMoment { open_ticks(timeline, start, end.tick) >= count }
}

pub spec fn has_enough_before(timeline: Timeline, end: Int, count: Int) -> Bool {
  any start: EndlessMoment { open_ticks(timeline, start.tick, end) >= count }
}

// One open tick in the last week comes back every week, and so makes up any count. Without one,
// there's nothing past the horizon.
pub proof fn last_week_decides(timeline: Timeline, start: Int, count: Int) {
  require 0 <= start <= horizon and count > 0

  claim has_enough_after(timeline, start, count)
    == (timeline.open_ticks(start, horizon) >= count
      or timeline.open_ticks(horizon - week, horizon) > 0)

  counts_agree(timeline, start, horizon)
  if range_list(horizon - week, horizon).first_where(tick => timeline.has(tick)) is some(tick) {
    recurs_after(timeline, tick, count)
  } else {
    prove every tick in horizon - week..horizon { not timeline.has(tick) } by {
      prove range_list(horizon - week, horizon)[tick - (horizon - week)] == tick
    }

    prove every end: EndlessMoment {
      open_ticks(timeline, start, end.tick) <= open_ticks(timeline, start, horizon)
    } by {
      stays_closed_after(timeline, start, end.tick)
    }
  }
}

// The same, counting back.
pub proof fn first_week_decides(timeline: Timeline, end: Int, count: Int) {
  require 0 <= end <= horizon and count > 0

  claim has_enough_before(timeline, end, count)
    == (timeline.open_ticks(0, end) >= count or timeline.open_ticks(0, week) > 0)

  counts_agree(timeline, 0, end)
  if range_list(0, week).first_where(tick => timeline.has(tick)) is some(tick) {
    recurs_before(timeline, tick, count)
  } else {
    prove every start: EndlessMoment {
      open_ticks(timeline, start.tick, end) <= open_ticks(timeline, 0, end)
    } by {
      stays_closed_before(timeline, start.tick, end)
    }
  }
}

proof fn counts_agree(timeline: Timeline, start: Int, end: Int) {
  require 0 <= start <= end <= horizon

  claim open_ticks(timeline, start, end) == timeline.open_ticks(start, end)
}

proof fn grows(timeline: Timeline, earlier: Int, start: Int, end: Int, later: Int) {
  require earlier <= start <= end <= later

  claim open_ticks(timeline, start, end) <= open_ticks(timeline, earlier, later)
}

proof fn recurs_after(timeline: Timeline, tick: Int, weeks: Int) {
  require horizon - week <= tick < horizon and timeline.has(tick) and weeks >= 0
  decreases weeks

  claim open_ticks(timeline, horizon, horizon + weeks * week) >= weeks

  if weeks > 0 {
    recurs_after(timeline, tick, weeks - 1)
    counts_tick(timeline, horizon + (weeks - 1) * week, tick + weeks * week, horizon + weeks * week)
  }
}

proof fn recurs_before(timeline: Timeline, tick: Int, weeks: Int) {
  require 0 <= tick < week and timeline.has(tick) and weeks >= 0
  decreases weeks

  claim open_ticks(timeline, -weeks * week, 0) >= weeks

  if weeks > 0 {
    recurs_before(timeline, tick, weeks - 1)
    counts_tick(timeline, -weeks * week, tick - weeks * week, -(weeks - 1) * week)
  }
}

proof fn counts_tick(timeline: Timeline, start: Int, tick: Int, end: Int) {
  require start <= tick < end and is_open(timeline, tick)

  claim open_ticks(timeline, start, end) > 0

  grows(timeline, start, tick, tick + 1, end)
}

proof fn stays_closed_after(timeline: Timeline, start: Int, end: Int) {
  require start <= horizon and every tick in horizon - week..horizon { not timeline.has(tick) }

  claim open_ticks(timeline, start, end) <= open_ticks(timeline, start, horizon)
}

proof fn stays_closed_before(timeline: Timeline, start: Int, end: Int) {
  require end >= 0 and every tick in 0..week { not timeline.has(tick) }

  claim open_ticks(timeline, start, end) <= open_ticks(timeline, 0, end)
}
