import ./sample { sample_plan }

test "a loop leads from the station through its own towers and back" {
  plan = sample_plan()
  expect plan.stop_after(2, :station) == :tower(23)
  expect plan.stop_after(1, :tower(20)) == :tower(21)
  expect plan.stop_after(1, :tower(22)) == :station
}

test "a tower's relief comes from the one before it in its own loop, or from the station" {
  plan = sample_plan()
  expect plan.towers.map(tower => plan.site_name(plan.stop_before(tower)))
    == ["Station", "Dune", "Cove", "Station", "Plaza", "Pier"]
}

test "a walk takes as long either way, and five minutes until it's timed" {
  plan = sample_plan()
  expect plan.walk_minutes(:station, :tower(22)) == 8
  expect plan.walk_minutes(:tower(22), :station) == 8
  expect plan.walk_minutes(:tower(20), :tower(25)) == 5
}

test "a lap adds up every walk, including the one back" {
  plan = sample_plan()
  expect plan.lap_minutes(1) == 3 + 3 + 3 + 8
  expect plan.lap_minutes(2) == 2 + 4 + 4 + 9
  expect Plan { ..plan, towers: [] }.lap_minutes(1) == 0
}

test "a guard's hours follow the beach's, and are cut to them" {
  (hours, label) = each(
    (OwnHours {}, "10:00–18:00"),
    (OwnHours { start: 660 }, "11:00–18:00"),
    (OwnHours { start: 420, end: 810 }, "10:00–13:30"),
    (OwnHours { start: 780, end: 1260 }, "13:00–18:00"),
    (OwnHours { end: 540 }, "10:00–10:00"),
    (OwnHours { start: 1140 }, "18:00–18:00"),
  )
  expect sample_plan().hours_of(Guard { id: 1, name: "Ann", hours }).label() == label
}
