// Combining two timelines into one.

part of timeline

// Walks both timelines' eras together. Each step runs up to the next end of an era in either, so it
// follows one week of each.
pub fn Timeline.combine(self, other: Timeline, operation: Operation) -> Timeline {
  claim terminates
  claim every tick in 0..horizon {
    result.has(tick) == operation.is_open(@has(tick), other.has(tick))
  }

  var eras = List<Era>(), combined = CombinedWeeks {}, differences = Differences()
  var start: Tick = 0, left_index: Size = 0, right_index: Size = 0
  while start < horizon {
    decreases horizon - start
    invariant are_sound(eras, combined.weeks) and end_of(eras) == start
    invariant start == horizon
      or @is_in_era(start, left_index) and other.is_in_era(start, right_index)

    // All that has been remembered about the weeks is still true.
    invariant combined.are_from(@weeks, other.weeks, operation)
      and are_differences(differences, combined.weeks)

    invariant every tick in 0..start {
      open_in(eras, combined.weeks, tick) == operation.is_open(@has(tick), other.has(tick))
    }

    left = @eras[left_index]
    right = other.eras[right_index]
    end = min(left.end, right.end)
    week = combined.index_for((left.week, right.week), @weeks, other.weeks, operation)
    proof @follows_era(left_index)
    proof other.follows_era(right_index)

    // This test is only for speed, and either branch gives the same open time. Away from a change,
    // two eras are as they were in this timeline, which has already tried to join them.
    if @repeats_neighbors(eras, left_index, right)
        and other.weeks[right.week].changes_nothing_in(operation) {
      add_era(edit eras, combined.weeks, end, week)
    } else {
      join_era(edit eras, combined.weeks, edit differences, end, week)
    }

    if left.end == end { left_index += 1 }
    if right.end == end { right_index += 1 }
    start = end
  }

  without_unused_weeks(eras, take combined.weeks)
}

// Whether the last era that was `made` and the next one are all of this timeline's eras `index - 1`
// and `index`, and both lie within `around`, which is an era of the other timeline.
inline fn Timeline.repeats_neighbors(self, made: [Era], index: Size, around: Era) -> Bool {
  proved require index < @eras.size

  if index == 0 or around.end < @eras[index].end { return false }
  last = made.last() else return false
  last.start == @eras[index - 1].start and around.start <= last.start
}

spec fn Timeline.is_in_era(self, tick: Int, index: Int) -> Bool {
  0 <= index < @eras.size and @eras[index].start <= tick < @eras[index].end
}

// The weeks of the timeline that's being made. Each pair of weeks is combined just once, and equal
// results are kept once, so a holiday costs the same however detailed the weekly hours are. Both
// maps hold indexes into `weeks`.
type CombinedWeeks {
  weeks: List<Week> = [],
  by_pair: Map<(Size, Size), Size> = Map(),
  by_fingerprint: Map<Int, Size> = Map(),
}

spec fn CombinedWeeks.are_from(self, left: [Week], right: [Week], operation: Operation) -> Bool {
  every pair, index in @by_pair {
    pair.0 < left.size
      and pair.1 < right.size
      and index < @weeks.size
      and @weeks[index].is_combination(left[pair.0], right[pair.1], operation)
  }
}

// Finds the combination of a left week and a right one, and makes it if this pair is new.
fn CombinedWeeks.index_for(
  edit self,
  pair: (Size, Size),
  left: [Week],
  right: [Week],
  operation: Operation,
) -> Size {
  proved require @are_from(left, right, operation) and pair.0 < left.size and pair.1 < right.size

  claim @are_from(left, right, operation) and has_only_grown(@weeks, old @weeks)
  claim result < @weeks.size
    and @weeks[result].is_combination(left[pair.0], right[pair.1], operation)

  if @by_pair.get(pair) is some(known) { return known }
  index = @keep_once(left[pair.0].combine(right[pair.1], operation))
  @by_pair[pair] = index
  index
}

// Adds a week unless its fingerprint leads to an equal one, and returns its index.
fn CombinedWeeks.keep_once(edit self, take hours: Week) -> Size {
  claim result < @weeks.size and @weeks[result] == old hours
  claim has_only_grown(@weeks, old @weeks)

  alike = copy @by_fingerprint.get_or_insert(hours.fingerprint(), @weeks.size)
  if alike < @weeks.size and @weeks[alike] == hours { return alike }
  @weeks.push(hours)
  @weeks.size - 1
}

spec fn has_only_grown(weeks: [Week], before: [Week]) -> Bool {
  before.size <= weeks.size and every i in 0..before.size { identical(weeks[i], before[i]) }
}
