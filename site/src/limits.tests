import ./helpers { crowded, pulling, small_plan }
import ./plan { Plan }

test "a turn that's exactly at the limit is allowed" {
  expect overlong_turns(Day(Plan { ..small_plan(), longest_turn: 35 }), 1).is_empty()
  turns = overlong_turns(Day(Plan { ..small_plan(), longest_turn: 34 }), 1)
  expect turns.map(turn => turn.span) == [Span { start: 600, end: 635 }]
}

test "a break that's exactly the shortest is allowed" {
  expect short_breaks(Day(small_plan(), crowded(630, 633, 10)), 1).is_empty()
  expect short_breaks(Day(small_plan(), crowded(630, 633, 11)), 1)
    == [Span { start: 651, end: 660 }]
}

test "a tower is checked only if the guard gets there before closing" {
  var beach = small_plan()
  beach.towers[1].needs = ["Board", "Radio"]
  beach.guards[2].qualifications = ["Radio"]
  expect lacks(beach.guards[2], beach.towers[1]) == ["Board"]

  beach.hours = Span { start: 600, end: 665 }
  expect towers_beyond(Day(beach), 2).is_empty()
  beach.hours = Span { start: 600, end: 666 }
  expect towers_beyond(Day(beach), 2).map(tower => tower.name) == ["Far"]
}

test "pulling one guard can take another to a tower that they'd never have reached" {
  var beach = Plan { ..small_plan(), hours: Span { start: 600, end: 630 } }
  beach.towers[1].needs = ["Board"]
  expect towers_beyond(Day(beach), 0).is_empty()
  expect towers_beyond(Day(beach, pulling(32, 610, 630)), 0).map(tower => tower.name) == ["Far"]
}
