// Open hours over all of time, as a series of eras. Each era follows one set of weekly hours.
// This file says what a timeline is, and makes the simplest ones. Its parts do the rest.

part timeline/asking, timeline/combining, timeline/joining

import ./operation { Operation }
import ./spans { Span, append, are_apart, covers, merge, total_length }
import ./ticks { Tick, horizon }
import ./week { Week }

// `week` is an index into the timeline's weeks, since many eras follow the same hours.
// `open_before` counts the open ticks in all the earlier eras.
type Era { start: Tick, end: Tick, week: Size, open_before: Tick } where start < end

pub type Timeline { weeks: List<Week>, eras: List<Era> }
  claim are_sound(@eras, @weeks) and end_of(@eras) == horizon

// The eras follow each other from tick 0 with no gaps, and their counts are right.
spec fn are_sound(eras: [Era], weeks: [Week]) -> Bool {
  (every era in eras { era.week < weeks.size and era.open_before <= era.start })
    and (every j in 0..eras.size {
      every i in 0..j { eras[i].end <= eras[j].start }
    })
    and (eras.size == 0 or (eras[0].start == 0 and eras[0].open_before == 0))
    and every i in 1..eras.size {
      eras[i].start == eras[i - 1].end
        and eras[i].open_before
          == eras[i - 1].count_before(eras[i - 1].end, weeks[eras[i - 1].week])
    }
}

spec fn end_of(eras: [Era]) -> Int {
  if eras.size == 0 { 0 } else { eras[eras.size - 1].end }
}

pub spec fn Timeline.has(self, tick: Int) -> Bool {
  opaque

  open_in(@eras, @weeks, tick)
}

spec fn open_in(eras: [Era], weeks: [Week], tick: Int) -> Bool {
  any era in eras {
    era.start <= tick < era.end and era.week < weeks.size and weeks[era.week].has(tick)
  }
}

// What open time means: the ticks from `start` up to `end` that are open, counted one by one.
pub spec fn Timeline.open_ticks(self, start: Int, end: Int) -> Int {
  range_list(start, end).count(tick => @has(tick))
}

pub fn Timeline.repeating(week: Week) -> Timeline {
  claim every tick in 0..horizon { result.has(tick) == week.has(tick) }

  Timeline { weeks: [week], eras: [Era { start: 0, end: horizon, week: 0, open_before: 0 }] }
}

// Open in these spans and never else. They may overlap, and come in any order.
pub fn Timeline.during(spans: [Span]) -> Timeline {
  claim every tick in 0..horizon { result.has(tick) == covers(spans, tick) }

  weeks: List<Week> = [Week.never_open(), Week.always_open()]
  closed = 0
  open = 1
  merged = merge(spans)
  var eras = List<Era>(), reached: Tick = 0
  for done, span in merged {
    invariant are_sound(eras, weeks) and end_of(eras) == reached
    invariant reached == if done == 0 { 0 } else { merged[done - 1].end }
    invariant every tick in 0..reached { open_in(eras, weeks, tick) == covers(merged, tick) }

    if reached < span.start { add_era(edit eras, weeks, span.start, closed) }
    add_era(edit eras, weeks, span.end, open)
    reached = span.end
  }

  if reached < horizon { add_era(edit eras, weeks, horizon, closed) }
  Timeline { weeks, eras }
}

// Adds an era that runs from where the others end.
inline fn add_era(edit eras: List<Era>, weeks: [Week], end: Tick, week: Size) {
  proved require are_sound(eras, weeks) and end_of(eras) < end and week < weeks.size

  claim are_sound(eras, weeks) and end_of(eras) == end
  claim every tick in 0..end {
    open_in(eras, weeks, tick)
      == if tick < end_of(old eras) {
        open_in(old eras, weeks, tick)
      } else {
        weeks[week].has(tick)
      }
  }

  last = eras.last() else return eras.push(Era { start: 0, end, week, open_before: 0 })
  proof weeks[last.week].count_never_falls(last.start, last.end)
  eras.push(Era {
    start: last.end,
    end,
    week,
    open_before: last.count_before(last.end, weeks[last.week]),
  })
}

proof fn Timeline.follows_era(self, index: Size) {
  require index < @eras.size

  claim every tick in @eras[index].start..@eras[index].end {
    @has(tick) == @weeks[@eras[index].week].has(tick)
  }
}

inline fn Era.count_before(self, tick: Tick, week: Week) -> Int {
  @open_before + week.count_between(@start, tick)
}
