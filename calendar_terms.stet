// What working time and refusals mean in the claims. This file is only here for them.

part of worktime

// What working time means in the claims: each open microsecond from `from` up to `to`, counted.
pub spec fn Calendar.open_micros(self, from: LocalMoment, to: LocalMoment) -> Int {
  @timeline.open_ticks(from.tick, to.tick)
}

// The same for a ticket, whose clock runs in each microsecond that's open and in no pause.
pub spec fn Calendar.running_micros(
  self,
  from: LocalMoment,
  to: LocalMoment,
  pauses: [Pause],
) -> Int {
  range_list(from.tick, to.tick).count(tick => @timeline.has(tick) and not is_paused(pauses, tick))
}

// The open time from `from` up to `to` that the pauses take away.
spec fn Calendar.paused_micros(self, from: LocalMoment, to: LocalMoment, pauses: [Pause]) -> Int {
  @open_micros(from, to) - @running_micros(from, to, pauses)
}

// What `is_open` would say of any tick, if the clock had no first or last year.
internal spec fn Calendar.is_open_on_endless_clock(self, tick: Int) -> Bool {
  endless.is_open(@timeline, tick)
}

// What the reasons mean in the claims, for a count of `micros` from `start` that was refused. They
// ask whether the calendar has that much open time on a clock with no first or last year, on top of
// all that the pauses take away. A pause with no end, or no beginning, leaves it none out there.
pub spec fn Calendar.true_reason(
  self,
  start: LocalMoment,
  micros: Int,
  pauses: [Pause],
) -> Refusal {
  if micros > 0 {
    needed = micros + @paused_micros(start, LocalMoment.latest(), pauses)
    has_no_end = is_paused(pauses, LocalMoment.latest().tick + 1)
    if not has_no_end and endless.has_enough_after(@timeline, start.tick, needed) {
      :out_of_range
    } else {
      :never_opens_again
    }
  } else {
    needed = -micros + @paused_micros(LocalMoment.earliest(), start, pauses)
    has_no_beginning = is_paused(pauses, LocalMoment.earliest().tick - 1)
    if not has_no_beginning and endless.has_enough_before(@timeline, start.tick, needed) {
      :out_of_range
    } else {
      :never_open_before
    }
  }
}
