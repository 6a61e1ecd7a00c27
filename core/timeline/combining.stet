// Combining two timelines into one.

part of timeline

// A new era starts only where the hours change. Each pair of weeks is combined just once, and equal
// results are kept once, so a holiday costs the same however detailed the weekly hours are.
pub fn Timeline.combine(self, other: Timeline, operation: Operation) -> Timeline {
  claim terminates
  claim every tick in 0..horizon {
    result.has(tick) == operation.is_open(@has(tick), other.has(tick))
  }

  var weeks = List<Week>(), eras = List<Era>()
  var by_fingerprint = Map<Int, Size>(), combined = Map<(Size, Size), Size>()
  var mismatches = Mismatches()
  var start: Tick = 0, left_index: Size = 0, right_index: Size = 0
  while start < horizon {
    decreases horizon - start
    invariant are_sound(eras, weeks) and end_of(eras) == start
    invariant start == horizon
      or @is_in_era(start, left_index) and other.is_in_era(start, right_index)
    invariant every pair, index in combined {
      pair.0 < @weeks.size
        and pair.1 < other.weeks.size
        and index < weeks.size
        and weeks[index].is_combination(@weeks[pair.0], other.weeks[pair.1], operation)
    }

    invariant are_mismatches(mismatches, weeks)
    invariant every tick in 0..start {
      open_in(eras, weeks, tick) == operation.is_open(@has(tick), other.has(tick))
    }

    left = @eras[left_index]
    right = other.eras[right_index]
    pair = (left.week, right.week)
    week = combined.get(pair) else {
      hours = @weeks[left.week].combine(other.weeks[right.week], operation)
      alike = copy by_fingerprint.get_or_insert(hours.fingerprint(), weeks.size)
      index = if alike < weeks.size and weeks[alike] == hours { alike } else { weeks.size }
      if index == weeks.size { weeks.push(hours) }
      combined[pair] = index
      index
    }

    end = min(left.end, right.end)
    proof @follows_era(left_index)
    proof other.follows_era(right_index)

    // Away from a change, two eras are as they were in this timeline, which couldn't join them.
    is_as_before = end == left.end
      and left_index > 0
      and eras.last() is some(last)
      and last.start == @eras[left_index - 1].start
      and right.start <= last.start
      and other.weeks[right.week].changes_nothing_in(operation)
    if is_as_before {
      add_era(edit eras, weeks, end, week)
    } else {
      join_era(edit eras, weeks, edit mismatches, end, week)
    }

    if left.end == end { left_index += 1 }
    if right.end == end { right_index += 1 }
    start = end
  }

  if are_all_used(weeks, eras) {
    Timeline { weeks, eras }
  } else {
    without_unused_weeks(eras, weeks)
  }
}

spec fn Timeline.is_in_era(self, tick: Int, index: Int) -> Bool {
  0 <= index < @eras.size and @eras[index].start <= tick < @eras[index].end
}
