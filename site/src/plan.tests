import ./sample { sample_plan }

test "a loop leads from the station through its own towers and back" {
  plan = sample_plan()
  expect plan.stop_after(2, :station) == :tower(23)
  expect plan.stop_after(1, :tower(20)) == :tower(21)
  expect plan.stop_after(1, :tower(22)) == :station
}

test "a walk takes as long either way, and five minutes until it's timed" {
  plan = sample_plan()
  expect plan.walk_minutes(:station, :tower(22)) == 8
  expect plan.walk_minutes(:tower(22), :station) == 8
  expect plan.walk_minutes(:tower(20), :tower(25)) == 5
}

test "a lap adds up every walk, including the one back" {
  plan = sample_plan()
  expect plan.lap_minutes(1) == 3 + 3 + 3 + 8
  expect plan.lap_minutes(2) == 2 + 4 + 4 + 9
  expect Plan { ..plan, towers: [] }.lap_minutes(1) == 0
}
