// The times for which a ticket's clock is stopped.

import ./core/spans { Span, are_apart, covers, merge }
import ./local_moment { LocalMoment }

// The clock stops at `start`, and runs again from `end`. Any two moments will do, since a log can
// have them equal, or backwards when the clocks go back. Such a pause counts for nothing. Any
// other has no end if it ends at the latest moment, and no beginning if it starts at the earliest.
pub data Pause { start: LocalMoment, end: LocalMoment }

internal spec fn is_paused(pauses: [Pause], tick: Int) -> Bool {
  any pause in pauses {
    pause.start < pause.end and pause.start.as_start() <= tick < pause.end.as_end()
  }
}

internal fn has_no_end(pauses: [Pause]) -> Bool {
  pauses.any(pause => pause.start < pause.end and pause.end == LocalMoment.latest())
}

internal fn has_no_beginning(pauses: [Pause]) -> Bool {
  pauses.any(pause => pause.start < pause.end and pause.start == LocalMoment.earliest())
}

// The paused time, in order and with nothing twice.
internal fn paused_spans(pauses: [Pause]) -> List<Span> {
  claim are_apart(result)
  claim every tick: Int { covers(result, tick) == is_paused(pauses, tick) }

  merge(pauses.filter_map(pause => {
    if pause.start < pause.end {
      Span { start: pause.start.as_start(), end: pause.end.as_end() }
    } else {
      none
    }
  }))
}
