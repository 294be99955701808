test "overlaps count once, and spans that meet leave no gap" {
  printed = [Span(70, 80), Span(10, 40), Span(20, 30), Span(10, 40), Span(35, 50), Span(80, 90)]
  expect measure(100, printed)
    == Coverage { covered: 60, missing: 40, gaps: [Span(0, 10), Span(50, 70), Span(90, 100)] }
}

test "with nothing printed, the whole trail is one gap" {
  expect measure(100, []).gaps == [Span(0, 100)]
  expect measure(100, [Span(50, 50)]).gaps == [Span(0, 100)]
}

test "gaps come in walking order, and no two touch" (length: u8, ends: List<(u8, u8)>) {
  gaps = measure(length, ends.map(((from, to)) => Span(from, to))).gaps
  for i in 1..gaps.size { expect gaps[i - 1].to < gaps[i].from }
}
