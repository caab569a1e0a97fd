import ./helpers { bo, cy, pulling, small_plan }
import ./plan { Plan }
import ./trial { Trial }

fn spells_of(guard: Int, shortest_break: Int, trial: Trial = Trial {}) -> List<Text> {
  work_spells(Day(Plan { ..small_plan(), shortest_break }, trial), guard).map(it => it.label())
}

test "a rest that's exactly the shortest break ends a spell, and a shorter one counts toward it" {
  expect spells_of(bo, 20) == ["10:00–10:40", "11:00–12:00"]
  expect spells_of(bo, 21) == ["10:00–12:00"]
}

test "a spell begins and ends with work, however short the waits at opening and closing are" {
  expect spells_of(cy, each(10, 31)) == ["10:30–11:40"]
}

// Bo is back at 11:20, and is sent out a minute later.
test "a pull is no rest, but the wait after one can be" {
  expect spells_of(bo, 2, pulling(32, 610, 680)) == ["10:00–12:00"]
  expect spells_of(bo, 1, pulling(32, 610, 680)) == ["10:00–10:10", "11:21–12:00"]
}

// Bo rests from 10:40 to 10:49, and from 10:51 to 11:00.
test "a pull splits a rest in two" {
  expect spells_of(bo, 10, pulling(32, 649, 651)) == ["10:00–12:00"]
  expect spells_of(bo, 9, pulling(32, 649, 651)) == ["10:00–10:40", "11:00–12:00"]
}

test "a guard who doesn't come back has a spell up to their pull, if they'd begun one" {
  expect spells_of(bo, 10, pulling(32, 610, 720)) == ["10:00–10:10"]
  expect spells_of(cy, 10, pulling(33, 610, 720)).is_empty()
}
