// Keeping a combined timeline small, by joining its eras and dropping the weeks that are left over.
//
// A join that's missed only costs time and memory, but a wrong one would change the open time. So
// the claims say that every join is right, and core/timeline.tests looks for any that are missed.

part of timeline

// Adds time as `add_era` does, but makes one era of neighbors that one week describes. So when a
// booking is cancelled, its 20 open minutes become part of the office's hours again.
inline fn join_era(
  edit eras: List<Era>,
  weeks: [Week],
  edit differences: Differences,
  end: Tick,
  week: Size,
) {
  proved require are_sound(eras, weeks) and end_of(eras) < end and week < weeks.size
  proved require are_differences(differences, weeks)

  claim are_sound(eras, weeks) and end_of(eras) == end and are_differences(differences, weeks)
  claim every tick in 0..end {
    open_in(eras, weeks, tick)
      == if tick < end_of(old eras) {
        open_in(old eras, weeks, tick)
      } else {
        weeks[week].has(tick)
      }
  }

  // The last era's week describes the new time too, so that era just gets longer.
  if eras.last() is some(last)
      and agree(weeks, edit differences, (last.week, week), last.end, end) {
    drop_last_era(edit eras, weeks)
    add_era(edit eras, weeks, end, last.week)
    return
  }

  // Otherwise the new era takes in the ones before it, for as long as its week describes them.
  while eras.last() is some(last) {
    decreases eras.size
    invariant end_of(eras) <= end_of(old eras)
    invariant every tick in 0..end_of(old eras) {
      open_in(old eras, weeks, tick)
        == if tick < end_of(eras) { open_in(eras, weeks, tick) } else { weeks[week].has(tick) }
    }

    // This is only for speed. After a holiday the same hours go on, and they were compared with it
    // when it was added.
    if eras.size >= 2 and eras[eras.size - 2].week == week { break }

    // This decides the answer, since taking in an era with other hours would change its open time.
    if not agree(weeks, edit differences, (last.week, week), last.start, last.end) { break }
    drop_last_era(edit eras, weeks)
  }

  add_era(edit eras, weeks, end, week)
}

// For each pair of weeks that has been compared, the hours in which just the first is open.
type Differences = Map<(Size, Size), Week>

spec fn are_differences(differences: Differences, weeks: [Week]) -> Bool {
  every pair, hours in differences {
    pair.0 < weeks.size
      and pair.1 < weeks.size
      and hours.is_combination(weeks[pair.0], weeks[pair.1], :difference)
  }
}

// Whether two of the weeks have the same hours from `start` up to `end`, whatever they have at
// other times. Only the first question about a pair takes longer if their hours are detailed.
inline fn agree(
  weeks: [Week],
  edit differences: Differences,
  pair: (Size, Size),
  start: Tick,
  end: Tick,
) -> Bool {
  proved require are_differences(differences, weeks) and start <= end
  proved require pair.0 < weeks.size and pair.1 < weeks.size

  claim are_differences(differences, weeks)
  claim if result {
    every tick in start..end { weeks[pair.0].has(tick) == weeks[pair.1].has(tick) }
  }

  // These two exits are only for speed. Equal weeks are kept once, so any others differ at some
  // time in every week.
  if pair.0 == pair.1 { return true }
  if end - start >= ticks.week { return false }

  // The answer needs both of the tests that follow. The weeks agree if they're open for equally
  // long, and the first is never open without the second.
  one = weeks[pair.0]
  another = weeks[pair.1]
  if one.count_between(start, end) != another.count_between(start, end) { return false }
  only_one = differences.get_or_insert_by(pair, () => one.combine(another, :difference))
  proof only_one.is_closed_if_none_counted(start, end)
  proof one.fills_if_as_many_counted(another, start, end)
  only_one.count_between(start, end) == 0
}

fn drop_last_era(edit eras: List<Era>, weeks: [Week]) {
  proved require are_sound(eras, weeks) and eras.size > 0

  spec last = old eras[eras.size - 1]

  claim are_sound(eras, weeks) and end_of(eras) == last.start and eras.size < (old eras).size
  claim every tick in 0..last.end {
    open_in(old eras, weeks, tick)
      == if tick < last.start { open_in(eras, weeks, tick) } else { weeks[last.week].has(tick) }
  }

  eras.pop()
}

// Joining eras can leave weeks that none of them follows.
inline fn without_unused_weeks(take eras: List<Era>, take weeks: List<Week>) -> Timeline {
  proved require are_sound(eras, weeks) and end_of(eras) == horizon

  claim every tick in 0..horizon { result.has(tick) == open_in(eras, old weeks, tick) }

  // This is only for speed, as it saves copying the eras.
  if are_all_used(weeks, eras) { return Timeline { weeks, eras } }

  var used = List<Week>(), new_index = Map<Size, Size>()
  for done, era in eras {
    invariant every before, index in new_index {
      before < weeks.size and index < used.size and identical(used[index], (old weeks)[before])
    }

    invariant weeks.size == (old weeks).size
    invariant every i in 0..weeks.size { new_index.has(i) or identical(weeks[i], (old weeks)[i]) }

    invariant every i in 0..done { new_index.has(eras[i].week) }

    if not new_index.has(era.week) {
      new_index[era.week] = used.size
      used.push(replace(edit weeks[era.week], Week.never_open()))
    }
  }

  renumbered = eras.map(era => Era { ..era, week: new_index[era.week] })
  prove every i, era in eras {
    renumbered[i].week < used.size and identical(used[renumbered[i].week], (old weeks)[era.week])
  }

  Timeline { weeks: used, eras: renumbered }
}

// Whether each week has an era that follows it. Most often the first few eras settle that.
fn are_all_used(weeks: [Week], eras: [Era]) -> Bool {
  proved require are_sound(eras, weeks)

  var is_used = List.filled(weeks.size, false), unused: Int = weeks.size
  for era in eras {
    if not replace(edit is_used[era.week], true) { unused -= 1 }
    if unused == 0 { return true }
  }

  false
}
