// The times for which a ticket's clock is stopped.

import ./core/spans { Span, are_apart, covers, merge }
import ./core/ticks { horizon }
import ./local_moment { LocalMoment }

// The clock stops at `start`, and runs again from `end`. Any two moments will do, since a log can
// have them equal, or backwards when the clocks go back. Such a pause counts for nothing. Any
// other has no end if it ends at the latest moment, and no beginning if it starts at the earliest.
pub data Pause { start: LocalMoment, end: LocalMoment }

// What pauses mean in the claims, on a clock with no first or last year. It mustn't call `as_start`
// or `as_end`, or a slip in those would change the claims along with the code.
internal spec fn is_paused(pauses: [Pause], tick: Int) -> Bool {
  any pause in pauses {
    pause.start < pause.end
      and (pause.start.tick <= tick or pause.start == LocalMoment.earliest())
      and (tick < pause.end.tick or pause.end == LocalMoment.latest())
  }
}

// The paused time, in order and with nothing twice.
internal fn paused_spans(pauses: [Pause]) -> List<Span> {
  claim are_apart(result)
  claim every tick in 0..horizon { covers(result, tick) == is_paused(pauses, tick) }

  merge(pauses.filter_map(pause => {
    if pause.start < pause.end {
      Span { start: pause.start.as_start(), end: pause.end.as_end() }
    } else {
      none
    }
  }))
}
