import ./helpers { crowded, pulling, small_plan }
import ./plan { Guard }

// Each change of a guard's post, as in "630 to Near".
fn moves(day: Day, guard: Int) -> Text {
  var changes = List<Text>()
  for at, posts in day.frames {
    if at > 0 and posts[guard] == day.frames[at - 1][guard] { continue }
    what = match posts[guard] {
      :watching(tower) => day.plan.site_name(:tower(tower))
      :walking(_) => "walk"
      :resting(_) => "rest"
      :off_shift => "off"
    }

    changes.push("{600 + at} {what}")
  }

  changes.join(", ")
}

test "a relief ripples round the loop, one walk after another" {
  day = Day(small_plan())
  expect moves(day, 0) == "600 Near, 632 walk, 635 Far, 665 walk, 670 rest, 690 walk, 692 Near"
  expect moves(day, 1) == "600 Far, 635 walk, 640 rest, 660 walk, 662 Near, 692 walk, 695 Far"
  expect moves(day, 2) == "600 rest, 630 walk, 632 Near, 662 walk, 665 Far, 695 walk, 700 rest"
}

test "slow walks come out of the break, and the next relief leaves on time" {
  day = Day(small_plan(), crowded(630, 650, 4))
  expect moves(day, 1) == "600 Far, 643 walk, 652 rest, 660 walk, 662 Near, 692 walk, 695 Far"
}

test "a relief waits for someone to come back, and later ones are on the clock again" {
  day = Day(small_plan(), crowded(630, 660, 8))
  expect moves(day, 1) == "600 Far, 651 walk, 664 rest, 665 walk, 667 Near, 692 walk, 695 Far"
}

test "an empty chair is covered at once, and then nobody moves until the pulled guard is back" {
  day = Day(small_plan(), pulling(32, 610, 680))
  expect moves(day, 2) == "600 rest, 611 walk, 613 Near, 683 walk, 686 Far, 697 walk, 702 rest"
  expect moves(day, 1) == "600 Far, 610 off, 680 rest, 681 walk, 683 Near, 694 walk, 697 Far"
  expect moves(day, 0) == "600 Near, 613 walk, 616 Far, 686 walk, 691 rest, 692 walk, 694 Near"
}

test "with two spare guards, they set off in turn and one is enough for an empty chair" {
  var roomy = small_plan()
  roomy.guards.push(Guard { id: 34, name: "Di", loop_id: 1 })
  expect moves(Day(roomy), 1) == "600 Far, 635 walk, 640 rest, 690 walk, 692 Near"
  expect moves(Day(roomy, pulling(32, 610, 720)), 3).starts_with("600 rest, 630 walk")
}

test "with no spare guard, or no towers, nobody moves" {
  var lean = small_plan()
  lean.guards[2].loop_id = none
  expect [0, 1, 2].map(guard => moves(Day(lean), guard)) == ["600 Near", "600 Far", "600 off"]
  expect moves(Day(Plan { ..small_plan(), towers: [] }), 0) == "600 rest"
}
