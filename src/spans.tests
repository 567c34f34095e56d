fn span(from: Instant, to: Instant) -> Span { Span { from, to } }

expect without(0, 10, []) == [span(0, 10)]
expect without(0, 10, [span(6, 7), span(2, 4)]) == [span(0, 2), span(4, 6), span(7, 10)]

test "pauses may overlap, touch or reach outside" {
  expect without(0, 10, [span(2, 8), span(3, 4)]) == [span(0, 2), span(8, 10)]
  expect without(0, 10, [span(2, 4), span(4, 6)]) == [span(0, 2), span(6, 10)]
  expect without(0, 10, [span(-5, 1), span(9, 20), span(30, 40)]) == [span(1, 9)]
  expect without(0, 10, [span(0, 10)]).is_empty()
}

test "a range that's empty or backward has nothing left" {
  expect without(5, 5, []).is_empty()
  expect without(6, 5, [span(0, 9)]).is_empty()
}
