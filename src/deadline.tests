const spring = Span { from: 100, to: 200 }

test "extra time skips a closed season" {
  expect extend(90, 15, []) == 105
  expect extend(90, 15, [spring]) == 205
}

test "extra time that ends just as a season begins doesn't skip it" {
  expect extend(90, 10, [spring]) == 100
  expect extend(90, 11, [spring]) == 201
}

test "a deadline inside a season moves only if there's extra time" {
  expect extend(150, 0, [spring]) == 150
  expect extend(150, 1, [spring]) == 201
}

test "seasons may be past, overlapping or out of order" {
  closed = [
    Span { from: 260, to: 300 },
    Span { from: 150, to: 250 },
    spring,
    Span { from: 0, to: 50 },
  ]
  expect extend(90, 25, closed) == 305
}
