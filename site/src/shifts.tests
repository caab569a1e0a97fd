import ./helpers {
  ann, bo, crowded, cy, pulling, punctual_plan, random_trial, small_plan, staggered_plan,
}
import ./plan { OwnHours }

test "a shift is shared out among watching, walking and resting" {
  expect tally(Day(small_plan()), ann) == Tally { watching: 32 + 30 + 28, walking: 10, resting: 20 }
}

test "time pulled away isn't part of the shift" {
  day = Day(small_plan(), pulling(32, 610, 680))
  expect tally(day, bo) == Tally { watching: 10 + 11 + 23, walking: 5, resting: 1 }
}

test "waiting for the first relief, or for closing time, isn't a break" {
  expect breaks(Day(small_plan()), cy).is_empty()
  expect breaks(Day(small_plan()), bo) == [Span { start: 640, end: 660 }]
  expect breaks(Day(small_plan(), crowded(630, 650, 4)), bo) == [Span { start: 652, end: 660 }]
}

// Bo is held over from 10:15 until 10:40, and Cy starts at 10:29.
test "a pull takes only minutes when the guard would be there" {
  var beach = small_plan()
  beach.guards[bo].hours = OwnHours { end: 615 }
  beach.guards[cy].hours = OwnHours { start: 629 }
  (guard, from, to, taken) = each(
    (cy, 600, 629, "nothing"),
    (cy, 600, 640, "10:29–10:40"),
    (bo, 610, 700, "10:10–10:15"),
    (bo, 620, 630, "10:20–10:30"),
    (bo, 615, 700, "10:15–10:40"),
    (bo, 640, 700, "nothing"),
  )
  day = Day(beach, pulling(beach.guards[guard].id, from, to))
  expect (time_pulled(day, guard).map(span => span.label()) else "nothing") == taken
  expect time_pulled(day, ann) is none
}

test "a pull changes the day exactly when it takes some minutes, and its guard is gone for those" (
  seed: u32,
) {
  (beach, trial) = (each(staggered_plan(seed), punctual_plan(seed)), random_trial(seed))
  day = Day(beach, trial)
  var takes_any = false
  for guard in 0..beach.guards.size {
    span = time_pulled(day, guard) else continue
    takes_any = true
    for minute in span.start..span.end { expect day.posts_at(minute)[guard] == :off_shift }
  }

  expect takes_any == (day.frames != Day(beach, Trial { ..trial, pull: none }).frames)
}
