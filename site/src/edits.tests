import ./helpers { ann, small_plan }

test "a new loop gets an id and a name that nothing has" {
  var beach = small_plan()
  rename(edit beach, 1, " Loop 2 ")
  expect add_loop(edit beach) == 2
  expect beach.loops.map(it => it.name) == ["Loop 2", "Loop 3"]
}

test "removing a loop frees its guards and towers" {
  var beach = small_plan()
  remove(edit beach, 1)
  expect beach.guards_in(none).size == 3 and beach.towers_in(none).size == 2
}

test "removing a tower forgets its walks, and removing a stretch forgets who saw it" {
  var beach = small_plan()
  remove(edit beach, 22)
  remove(edit beach, 12)
  expect beach.walks == [TimedWalk { from: :station, to: :tower(21), minutes: 2 }]
  expect beach.towers.map(tower => tower.sees) == [[11]]
}

test "timing a walk replaces its time in both directions" {
  var beach = small_plan()
  time_walk(edit beach, :tower(22), :tower(21), 7)
  expect beach.walk_minutes(:tower(21), :tower(22)) == 7 and beach.walks.size == 3
  time_walk(edit beach, :tower(21), :tower(22), none)
  expect beach.timed_walk(:tower(22), :tower(21)) is none
}

test "a guard who joins a loop goes behind the others" {
  var beach = small_plan()
  assign_last(edit beach, 31, none)
  assign_last(edit beach, 31, 1)
  expect beach.guards_in(1).map(guard => guard.name) == ["Bo", "Cy", "Ann"]
}

test "a qualification is kept once, and spelled as it is elsewhere in the plan" {
  var beach = small_plan()
  set_qualifications(edit beach, 21, ["First aid"])
  set_qualifications(edit beach, 31, ["FIRST AID ", "Radio", "radio", " "])
  expect beach.guards[ann].qualifications == ["First aid", "Radio"]
}

test "setting one loop's interval leaves the others alone" {
  var beach = small_plan()
  added = add_loop(edit beach)
  _ = add_loop(edit beach)
  set_interval(edit beach, added, 45)
  expect beach.loops.map(it => it.interval) == [30, 45, 30]
}
