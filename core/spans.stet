// Sets of ticks, kept as lists of spans.

import ./ticks { Tick }

// The ticks from `start` up to, but not including, `end`.
pub data Span { start: Tick, end: Tick } where start < end

pub spec fn covers(spans: [Span], tick: Int) -> Bool {
  any span in spans { span.start <= tick < span.end }
}

pub spec fn total_length(spans: [Span]) -> Int { spans.sum(span => span.end - span.start) }

// The spans are in order, and no two of them overlap or touch.
pub spec fn are_apart(spans: [Span]) -> Bool {
  every j in 0..spans.size {
    every i in 0..j { spans[i].end < spans[j].start }
  }
}

// Adds a span that starts no earlier than the others, and joins it to the last one if they meet.
pub fn append(edit spans: List<Span>, span: Span) {
  proved require are_apart(spans), every other in spans { other.start <= span.start }

  claim are_apart(spans), every other in spans { other.start <= span.start }
  claim every other in spans {
    other.end <= span.end or any earlier in old spans { other.end == earlier.end }
  }

  claim every tick: Int {
    covers(spans, tick) == (covers(old spans, tick) or span.start <= tick < span.end)
  }

  claim if (old spans).all(other => other.end <= span.start) {
    total_length(spans) == total_length(old spans) + span.end - span.start
  }

  if spans.last() is some(last) and span.start <= last.end {
    spans[spans.size - 1] = Span { start: last.start, end: max(last.end, span.end) }
  } else {
    spans.push(span)
  }
}

// Sorts the spans, and joins those that overlap or touch.
pub fn merge(spans: [Span]) -> List<Span> {
  claim are_apart(result)
  claim every tick: Int { covers(result, tick) == covers(spans, tick) }

  sorted = spans.sorted_by(span => span.start)
  var merged = List<Span>()
  for done, span in sorted {
    invariant every tick: Int { covers(merged, tick) == covers(sorted[..done], tick) }

    append(edit merged, span)
  }

  merged
}

// There's only one way to write a set of ticks as spans that are apart.
pub proof fn same_ticks_make_the_same_list(one: [Span], another: [Span]) {
  require are_apart(one), are_apart(another)
  require every tick: Int { covers(one, tick) == covers(another, tick) }

  claim identical(one, another)

  prove every span in one { another.has(span) } by { is_in_both(span, one, another) }
  prove every span in another { one.has(span) } by { is_in_both(span, another, one) }

  // They have the same spans, and both are sorted.
  same_members_sorted(one, another, (a, b) => a.start < b.start)
}

proof fn is_in_both(span: Span, one: [Span], another: [Span]) {
  require are_apart(one), are_apart(another), one.has(span)
  require every tick: Int { covers(one, tick) == covers(another, tick) }

  claim another.has(span)

  prove covers(one, span.start) and not covers(one, span.start - 1) and not covers(one, span.end)

  if another.first_where(other => other.start <= span.start < other.end) is some(other) {
    prove not covers(another, other.end) and not covers(one, other.end)
  }
}
