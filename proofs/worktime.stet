// The lemmas behind worktime.stet's claims. In each, `stopped` is the merged spans of `pauses`.

part of worktime

// The pauses as the caller gave them take away the same time as their merged spans.
proof fn Calendar.counts_running(
  self,
  from: LocalMoment,
  to: LocalMoment,
  pauses: [Pause],
  stopped: [Span],
) {
  require every tick in 0..horizon { covers(stopped, tick) == is_paused(pauses, tick) }

  claim @running_micros(from, to, pauses)
    == paused.open_ticks(@timeline, stopped, from.tick, to.tick)
  claim @running_micros(from, to, pauses) <= @open_micros(from, to)
}

// The endless clock has enough time after `start` exactly when the ticks up to the horizon have, or
// the ticket's clock runs forever.
proof fn Calendar.reason_ahead(
  self,
  start: LocalMoment,
  micros: Micros,
  pauses: [Pause],
  stopped: [Span],
) {
  require are_apart(stopped),
    every tick in 0..horizon { covers(stopped, tick) == is_paused(pauses, tick) }

  spec last = LocalMoment.latest()
  spec has_enough = paused.open_ticks(@timeline, stopped, start.tick, horizon) >= micros
    or paused.runs_forever(@timeline, stopped)

  claim if @running_micros(start, last, pauses) < micros {
    @true_reason(start, micros, pauses)
      == if has_enough { :out_of_range } else { :never_opens_again }
  }

  @counts_running(start, last, pauses, stopped)
  paused.splits_at(@timeline, stopped, start.tick, last.tick, horizon)
  prove every tick in last.tick..horizon {
    covers(stopped, tick) == is_paused(pauses, last.tick + 1)
  }

  if is_paused(pauses, last.tick + 1) {
    prove paused.open_ticks(@timeline, stopped, last.tick, horizon) == 0
  } else {
    prove paused.open_ticks(@timeline, stopped, last.tick, horizon)
      == @timeline.open_ticks(last.tick, horizon)
    @timeline.splits_at(start.tick, last.tick, horizon)
    endless.last_week_decides(@timeline, start.tick, micros + @paused_micros(start, last, pauses))
  }
}

// The same, counting back.
proof fn Calendar.reason_behind(
  self,
  end: LocalMoment,
  micros: Micros,
  pauses: [Pause],
  stopped: [Span],
) {
  require are_apart(stopped),
    every tick in 0..horizon { covers(stopped, tick) == is_paused(pauses, tick) }

  spec first = LocalMoment.earliest()
  spec has_enough = paused.open_ticks(@timeline, stopped, 0, end.tick) >= micros
    or paused.has_always_run(@timeline, stopped)

  claim if @running_micros(first, end, pauses) < micros {
    @true_reason(end, -micros, pauses)
      == if has_enough { :out_of_range } else { :never_open_before }
  }

  @counts_running(first, end, pauses, stopped)
  paused.splits_at(@timeline, stopped, 0, first.tick, end.tick)
  prove every tick in 0..first.tick { covers(stopped, tick) == is_paused(pauses, first.tick - 1) }
  if is_paused(pauses, first.tick - 1) {
    prove paused.open_ticks(@timeline, stopped, 0, first.tick) == 0
  } else {
    prove paused.open_ticks(@timeline, stopped, 0, first.tick)
      == @timeline.open_ticks(0, first.tick)
    @timeline.splits_at(0, first.tick, end.tick)
    endless.first_week_decides(@timeline, end.tick, micros + @paused_micros(first, end, pauses))
  }
}
