import ./helpers { crowded, pulling, small_plan }

test "a shift is shared out among watching, walking and resting" {
  expect tally(Day(small_plan()), 0) == Tally { watching: 32 + 30 + 28, walking: 10, resting: 20 }
}

test "time pulled away isn't part of the shift" {
  day = Day(small_plan(), pulling(32, 610, 680))
  expect tally(day, 1) == Tally { watching: 10 + 11 + 23, walking: 5, resting: 1 }
}

test "waiting for the first relief, or for closing time, isn't a break" {
  expect breaks(Day(small_plan()), 2).is_empty()
  expect breaks(Day(small_plan()), 1) == [Span { start: 640, end: 660 }]
  expect breaks(Day(small_plan(), crowded(630, 650, 4)), 1) == [Span { start: 652, end: 660 }]
}
