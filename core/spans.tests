fn span(start: Tick, end: Tick) -> Span { Span { start, end } }

test "spans that overlap, touch or lie inside another become one" {
  expect merge([span(8, 9), span(3, 5), span(0, 3), span(1, 2), span(4, 7)])
    == [span(0, 7), span(8, 9)]
  expect merge([]).is_empty()
}
