// The lemmas behind worktime.stet's claims. In each, `stopped` is the merged spans of `pauses`.

part of worktime

// The pauses as the caller gave them take away the same time as their merged spans.
proof fn Calendar.counts_running(
  self,
  from: LocalMoment,
  to: LocalMoment,
  pauses: [Pause],
  stopped: [Span],
) {
  require every tick in 0..horizon { covers(stopped, tick) == is_paused(pauses, tick) }

  claim @running_micros(from, to, pauses)
    == paused.open_ticks(@timeline, stopped, from.tick, to.tick)
  claim @running_micros(from, to, pauses) <= @open_micros(from, to)
}

// Counts run past the year 9999, so this says when the tick that was found gives a moment.
proof fn Calendar.answer_ahead(
  self,
  start: LocalMoment,
  micros: Micros,
  pauses: [Pause],
  stopped: [Span],
  last_used: Tick,
) {
  require every tick in 0..horizon { covers(stopped, tick) == is_paused(pauses, tick) }
  require @timeline.has(last_used) and not covers(stopped, last_used)
  require paused.open_ticks(@timeline, stopped, 0, last_used)
    == paused.open_ticks(@timeline, stopped, 0, start.tick) + micros - 1

  spec last = LocalMoment.latest()

  claim start.tick <= last_used
  claim (last_used < last.tick) == (@running_micros(start, last, pauses) >= micros)
  claim if LocalTick.of(last_used + 1) is some(due) {
    @running_micros(start, LocalMoment.at_tick(due), pauses) == micros
  }

  @counts_running(start, last, pauses, stopped)
  paused.counts_keep_order(@timeline, stopped, last_used, start.tick)
  paused.splits_at(@timeline, stopped, 0, start.tick, last_used + 1)
}

// Counts start before the year 0, so this says when the tick that was found is a moment.
proof fn Calendar.answer_behind(
  self,
  end: LocalMoment,
  micros: Micros,
  pauses: [Pause],
  stopped: [Span],
  first_used: Tick,
) {
  require every tick in 0..horizon { covers(stopped, tick) == is_paused(pauses, tick) }
  require @timeline.has(first_used) and not covers(stopped, first_used)
  require paused.open_ticks(@timeline, stopped, 0, first_used)
    == paused.open_ticks(@timeline, stopped, 0, end.tick) - micros

  spec first = LocalMoment.earliest()

  claim first_used < end.tick
  claim (first_used >= first.tick) == (@running_micros(first, end, pauses) >= micros)
  claim if LocalTick.of(first_used) is some(start) {
    @running_micros(LocalMoment.at_tick(start), end, pauses) == micros
  }

  @counts_running(first, end, pauses, stopped)
  paused.counts_keep_order(@timeline, stopped, first_used, first.tick)
  paused.splits_at(@timeline, stopped, 0, first_used, end.tick)
}

// The endless clock has enough time after `start` exactly when the ticks up to the horizon have, or
// the ticket's clock runs forever.
proof fn Calendar.reason_ahead(
  self,
  start: LocalMoment,
  micros: Micros,
  pauses: [Pause],
  stopped: [Span],
) {
  require are_apart(stopped),
    every tick in 0..horizon { covers(stopped, tick) == is_paused(pauses, tick) }

  spec last = LocalMoment.latest()
  spec available = paused.open_ticks(@timeline, stopped, 0, horizon)
    - paused.open_ticks(@timeline, stopped, 0, start.tick)
  spec has_enough = available >= micros or paused.runs_forever(@timeline, stopped)

  claim @running_micros(start, last, pauses) <= available
  claim if @running_micros(start, last, pauses) < micros {
    @true_reason(start, micros, pauses)
      == if has_enough { :out_of_range } else { :never_opens_again }
  }

  @counts_running(start, last, pauses, stopped)
  paused.splits_at(@timeline, stopped, start.tick, last.tick, horizon)

  // From the latest moment on, either all the time is paused or none of it is.
  prove every tick in last.tick..horizon {
    covers(stopped, tick) == is_paused(pauses, last.tick + 1)
  }

  if not is_paused(pauses, last.tick + 1) {
    prove paused.open_ticks(@timeline, stopped, last.tick, horizon)
      == @timeline.open_ticks(last.tick, horizon)
    endless.last_week_decides(@timeline, start.tick, micros + @paused_micros(start, last, pauses))
  }
}

// The same, counting back.
proof fn Calendar.reason_behind(
  self,
  end: LocalMoment,
  micros: Micros,
  pauses: [Pause],
  stopped: [Span],
) {
  require are_apart(stopped),
    every tick in 0..horizon { covers(stopped, tick) == is_paused(pauses, tick) }

  spec first = LocalMoment.earliest()
  spec available = paused.open_ticks(@timeline, stopped, 0, end.tick)
  spec has_enough = available >= micros or paused.has_always_run(@timeline, stopped)

  claim @running_micros(first, end, pauses) <= available
  claim available <= paused.open_ticks(@timeline, stopped, 0, horizon)
  claim if @running_micros(first, end, pauses) < micros {
    @true_reason(end, -micros, pauses)
      == if has_enough { :out_of_range } else { :never_open_before }
  }

  @counts_running(first, end, pauses, stopped)
  prove every tick in 0..first.tick { covers(stopped, tick) == is_paused(pauses, first.tick - 1) }
  if not is_paused(pauses, first.tick - 1) {
    endless.first_week_decides(@timeline, end.tick, micros + @paused_micros(first, end, pauses))
  }
}
