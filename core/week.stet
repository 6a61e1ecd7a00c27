// Open hours that repeat every week, forever.

import ./spans { Span, are_apart, covers, merge }
import ./ticks { Tick, week }

// `open` has the spans of the first week. `totals[i]` is the open time in the first i of them.
pub type Week { open: List<Span>, totals: List<Tick> }
  claim are_apart(@open) and every span in @open { span.end <= week }
  claim @totals.size == @open.size + 1 and @totals[0] == 0
  claim every i, span in @open { @totals[i + 1] == @totals[i] + span.end - span.start }
  claim every i, span in @open { @totals[i] <= span.start }

pub spec fn Week.has(self, tick: Int) -> Bool { covers(@open, tick % week) }

// The spans are within the first week. They may overlap, and come in any order.
pub fn Week.new(spans: [Span]) -> Week {
  proved require every span in spans { span.end <= week }

  claim every tick: Tick { result.has(tick) == covers(spans, tick % week) }

  open = merge(spans)
  prove every span in open { covers(open, span.end - 1) }
  var totals: List<Tick> = [0]
  for done, span in open {
    invariant totals.size == done + 1 and totals[0] == 0
    invariant every i in 0..done { totals[i + 1] == totals[i] + open[i].end - open[i].start }
    invariant every i in 0..done { totals[i] <= open[i].start }

    totals.push(totals[done] + (span.end - span.start))
  }

  Week { open, totals }
}

pub fn Week.is_open(self, tick: Tick) -> Bool {
  claim result == @has(tick)

  place = tick % week
  @open.get(@first_ending_after(place)) is some(span) and span.start <= place
}

// Counts the open ticks before `tick`. Whole weeks are counted by one multiplication.
pub fn Week.count_before(self, tick: Tick) -> Tick {
  claim result <= tick

  tick / week * @total() + @count_in_first_week(tick % week)
}

fn Week.total(self) -> Tick {
  claim result <= week

  @totals[@open.size]
}

fn Week.count_in_first_week(self, place: Tick) -> Tick {
  claim result <= place

  index = @first_ending_after(place)
  span = @open.get(index) else return @total()
  @totals[index] + max(place - span.start, 0)
}

fn Week.first_ending_after(self, place: Tick) -> Size {
  claim result <= @open.size
  claim every i, span in @open { (span.end <= place) == (i < result) }

  @open.partition_point(span => span.end <= place)
}

// The count goes up by one after each open tick, and stays the same after each closed one.
pub proof fn Week.counts_one_tick(self, tick: Tick) {
  require tick < ticks.horizon

  claim @count_before(tick + 1) == @count_before(tick) + if @has(tick) { 1 } else { 0 }
}
