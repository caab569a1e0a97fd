import ./helpers { ann, bo, crowded, cy, far, pulling, small_plan }
import ./plan { Plan }

test "a turn that's exactly at the limit is allowed" {
  expect overlong_turns(Day(Plan { ..small_plan(), longest_turn: 35 }), bo).is_empty()
  expect overlong_turns(Day(Plan { ..small_plan(), longest_turn: 34 }), bo)
    == [Span { start: 600, end: 635 }]
}

test "a break that's exactly the shortest is allowed" {
  expect short_breaks(Day(small_plan(), crowded(630, 633, 10)), bo).is_empty()
  expect short_breaks(Day(small_plan(), crowded(630, 633, 11)), bo)
    == [Span { start: 651, end: 660 }]
}

test "a tower is checked only if the guard gets there before closing" {
  var beach = small_plan()
  beach.towers[far].needs = ["Board", "Radio"]
  beach.guards[cy].qualifications = ["Radio"]
  expect lacks(beach.guards[cy], beach.towers[far]) == ["Board"]

  beach.hours = Span { start: 600, end: 665 }
  expect towers_beyond(Day(beach), cy).is_empty()
  beach.hours = Span { start: 600, end: 666 }
  expect towers_beyond(Day(beach), cy).map(tower => tower.name) == ["Far"]
}

test "pulling one guard can take another to a tower that they'd never have reached" {
  var beach = Plan { ..small_plan(), hours: Span { start: 600, end: 630 } }
  beach.towers[far].needs = ["Board"]
  expect towers_beyond(Day(beach), ann).is_empty()
  expect towers_beyond(Day(beach, pulling(32, 610, 630)), ann).map(tower => tower.name) == ["Far"]
}
