fn span(from: Minute, to: Minute) -> Span {
  require from < to

  Span { from, to }
}

test "spans that overlap, touch or repeat become one run, in any order" {
  cover = Cover.of([span(50, 60), span(10, 20), span(0, 10), span(5, 8), span(50, 60)])
  expect cover.runs == [span(0, 20), span(50, 60)]
  expect Cover.of([]).runs.is_empty()
}

test "a stretch lasts until the next edge" {
  cover = Cover.of([span(10, 20)])
  expect cover.stretch_from(9) == Stretch { is_covered: false, until: 10 }
  expect cover.stretch_from(10) == Stretch { is_covered: true, until: 20 }
  expect cover.stretch_from(20) == Stretch { is_covered: false, until: end_of_time }
}
