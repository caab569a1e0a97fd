import ./helpers { ann, bo, crowded, far, pulling, small_plan }

test "reliefs leave no gap, however slow they are" {
  expect unwatched(Day(small_plan(), crowded(600, 720, 25)), each(11, 12, 13)).is_empty()
}

test "the water stays unwatched while the cover is still walking" {
  day = Day(small_plan(), pulling(32, 610, 680))
  expect unwatched(day, 13) == [Span { start: 610, end: 616 }]
  expect unwatched(day, 12).is_empty()
}

test "water that no staffed tower sees is unwatched all day" {
  var beach = small_plan()
  beach.towers[far].loop_id = none
  expect unwatched(Day(beach), 13) == [Span { start: 600, end: 720 }]
}

test "a rookie is alone while the next chair is empty" {
  var beach = small_plan()
  beach.guards[ann].is_rookie = true
  expect times_alone(Day(beach), ann).is_empty()
  expect times_alone(Day(beach, pulling(32, 610, 680)), ann) == [Span { start: 610, end: 613 }]
}

test "another rookie is no company, and nor is a guard who watches other water" {
  var beach = small_plan()
  beach.guards[ann].is_rookie = true
  beach.guards[bo].is_rookie = true
  expect times_alone(Day(beach), bo)
    == [Span { start: 600, end: 632 }, Span { start: 662, end: 665 }, Span { start: 695, end: 720 }]

  beach.guards[bo].is_rookie = false
  beach.towers[far].sees = [13]
  expect times_alone(Day(beach), ann).sum(span => span.minutes()) == 90
}
