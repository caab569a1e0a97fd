import random
import ./day_model { ModelGuard, ModelLoop, ModelTower, Period, model_day }
import ./helpers {
  ann, bo, crowded, cy, di, ed, pulling, punctual_plan, random_closing, random_hours,
  random_minutes, random_opening, random_plan, random_trial, small_plan, staggered_plan, two_loops,
}
import ./plan { Guard, Loop, Minutes, OwnHours, Site, TimedWalk, Tower }

fn word_for(plan: Plan, post: Post) -> Text {
  match post {
    :watching(tower) => plan.site_name(:tower(tower))
    :walking(_) => "walk"
    :resting(_) => "rest"
    :off_shift => "off"
  }
}

// Each change of a guard's post, as in "630 to Near".
fn moves(day: Day, guard: Int) -> Text {
  var changes = List<Text>()
  for at, posts in day.frames {
    if at > 0 and posts[guard] == day.frames[at - 1][guard] { continue }
    changes.push("{600 + at} {word_for(day.plan, posts[guard])}")
  }

  changes.join(", ")
}

test "a relief ripples round the loop, one walk after another" {
  day = Day(small_plan())
  expect moves(day, ann) == "600 Near, 632 walk, 635 Far, 665 walk, 670 rest, 690 walk, 692 Near"
  expect moves(day, bo) == "600 Far, 635 walk, 640 rest, 660 walk, 662 Near, 692 walk, 695 Far"
  expect moves(day, cy) == "600 rest, 630 walk, 632 Near, 662 walk, 665 Far, 695 walk, 700 rest"
}

test "slow walks come out of the break, and the next relief leaves on time" {
  day = Day(small_plan(), crowded(630, 650, 4))
  expect moves(day, bo) == "600 Far, 643 walk, 652 rest, 660 walk, 662 Near, 692 walk, 695 Far"
}

test "a relief waits for someone to come back, and later ones are on the clock again" {
  day = Day(small_plan(), crowded(630, 660, 8))
  expect moves(day, bo) == "600 Far, 651 walk, 664 rest, 665 walk, 667 Near, 692 walk, 695 Far"
}

test "an empty chair is covered at once, and then nobody moves until the pulled guard is back" {
  day = Day(small_plan(), pulling(32, 610, 680))
  expect moves(day, cy) == "600 rest, 611 walk, 613 Near, 683 walk, 686 Far, 697 walk, 702 rest"
  expect moves(day, bo) == "600 Far, 610 off, 680 rest, 681 walk, 683 Near, 694 walk, 697 Far"
  expect moves(day, ann) == "600 Near, 613 walk, 616 Far, 686 walk, 691 rest, 692 walk, 694 Near"
}

test "with two spare guards, they set off in turn and one is enough for an empty chair" {
  var roomy = small_plan()
  roomy.guards.push(Guard { id: 34, name: "Di", loop_id: 1 })
  expect moves(Day(roomy), bo) == "600 Far, 635 walk, 640 rest, 690 walk, 692 Near"
  expect moves(Day(roomy, pulling(32, 610, 720)), di).starts_with("600 rest, 630 walk")
}

test "with no spare guard, or no towers, nobody moves" {
  var lean = small_plan()
  lean.guards[cy].loop_id = none
  expect [ann, bo, cy].map(guard => moves(Day(lean), guard)) == ["600 Near", "600 Far", "600 off"]
  expect moves(Day(Plan { ..small_plan(), towers: [] }), ann) == "600 rest"
}

test "each loop keeps to its own interval" {
  day = Day(two_loops())
  expect moves(day, cy) == "600 rest, 630 walk, 632 Near, 662 walk, 665 Far, 695 walk, 700 rest"
  expect moves(day, di) == "600 Point, 650 walk, 655 rest, 690 walk, 695 Point"
  expect moves(day, ed) == "600 rest, 645 walk, 650 Point, 695 walk, 700 rest"
}

test "an empty chair is covered by its own loop, whatever another is doing" {
  // Cy is on the way to Near when Di is pulled, and that's no help to Point.
  day = Day(two_loops(), pulling(34, 630, 720))
  expect moves(day, ed) == "600 rest, 631 walk, 636 Point"
  expect moves(Day(two_loops(), pulling(34, 610, 720)), cy).starts_with("600 rest, 630 walk")
  expect moves(Day(two_loops(), pulling(32, 610, 720)), ed).starts_with("600 rest, 645 walk")
}

test "a late guard opens no tower, and comes to the station as after a pull" {
  var beach = small_plan()
  beach.guards[ann].hours = OwnHours { start: 615 }
  day = Day(beach)
  expect moves(day, ann).starts_with("600 off, 615 rest, 630 walk, 632 Near")
  expect moves(day, bo).starts_with("600 Near") and moves(day, cy).starts_with("600 Far")
}

test "a guard who's left with no minutes takes no chair, and never comes" {
  var beach = small_plan()
  beach.guards[ann].hours = each(OwnHours { end: 600 }, OwnHours { start: 720 })
  expect [ann, bo, cy].map(guard => moves(Day(beach), guard)) == ["600 off", "600 Near", "600 Far"]
}

test "a guard at the station goes home at their end, even as an empty chair calls" {
  var beach = small_plan()
  beach.guards[cy].hours = OwnHours { end: 611 }
  expect moves(Day(beach, pulling(32, 610, 720)), cy) == "600 rest, 611 off"
}

test "a guard in a chair stays past their end, and goes home on reaching the station" {
  var beach = small_plan()
  beach.guards[bo].hours = OwnHours { end: 615 }
  beach.guards[cy].hours = OwnHours { start: 629 }
  expect moves(Day(beach), bo) == "600 Far, 635 walk, 640 off"
}

test "a guard comes back from a pull only before their end" {
  var beach = small_plan()
  beach.guards[bo].hours = OwnHours { end: 660 }
  expect moves(Day(beach, pulling(32, 610, 659)), bo) == "600 Far, 610 off, 659 rest, 660 off"
  expect moves(Day(beach, pulling(32, 610, each(660, 661))), bo) == "600 Far, 610 off"
}

test "a chair calls for cover as its guard is due off, and the round stops there" {
  var beach = small_plan()
  beach.guards[ann].hours = OwnHours { end: 630 }
  day = Day(beach)
  expect moves(day, cy) == "600 rest, 610 walk, 612 Near"
  expect moves(day, ann) == "600 Near, 612 walk, 614 rest, 630 off"
  expect moves(day, bo) == "600 Far"
}

test "the station keeps a guard who's due off, unless a chair is empty" {
  var beach = small_plan()
  beach.guards[cy].hours = OwnHours { end: 650 }
  expect moves(Day(beach), cy) == "600 rest, 650 off"
  expect moves(Day(Plan { ..beach, handover: 19 }), cy).starts_with("600 rest, 630 walk")
  expect moves(Day(beach, pulling(32, 640, 720)), cy) == "600 rest, 641 walk, 643 Near"
}

test "an empty chair in another loop keeps nobody on" {
  var beach = two_loops()
  beach.guards.truncate(3)
  beach.guards[cy].hours = OwnHours { end: 650 }
  expect moves(Day(beach), cy) == "600 rest, 650 off"
}

// The small plan, where this guard leaves on time and is due off for only a minute.
fn leaving(guard: Int, end: Int) -> Plan {
  var beach = Plan { ..small_plan(), handover: 1 }
  beach.guards[guard].hours = OwnHours { end }
  beach.guards[guard].leaves_on_time = true
  beach
}

test "a guard who leaves on time goes home in the middle of a walk to the station" {
  expect moves(Day(leaving(bo, 638)), bo) == "600 Far, 635 walk, 638 off"
}

test "a round stops when its walker leaves on time, even in the minute that they'd arrive" {
  end = each(634, 635)
  day = Day(leaving(ann, end))
  expect moves(day, ann) == "600 Near, 632 walk, {end} off" and moves(day, bo) == "600 Far"
}

// Bo is due off from 10:14, and the cover takes five minutes to come round to him.
test "a guard who leaves on time waits to be relieved, and goes home from the chair" {
  day = Day(leaving(bo, 615))
  expect moves(day, bo) == "600 Far, 619 off"
  expect moves(day, ann).starts_with("600 Near, 616 walk, 619 Far")
  expect moves(Day(Plan { ..leaving(bo, 615), handover: 5 }), bo) == "600 Far, 615 off"
}

test "a guard who leaves on time keeps their chair until closing if nobody comes" {
  var beach = leaving(bo, 615)
  beach.guards.truncate(2)
  expect moves(Day(beach), bo) == "600 Far"
}

test "a guard who leaves on time isn't relieved by one who goes home on the way" {
  var beach = leaving(bo, 615)
  beach.guards[ann].hours = OwnHours { end: 619 }
  beach.guards[ann].leaves_on_time = true
  day = Day(beach)
  expect moves(day, ann) == "600 Near, 616 walk, 619 off" and moves(day, bo) == "600 Far"
}

test "a guard who leaves on time doesn't go on to an empty chair after their end" {
  var beach = leaving(ann, 615)
  beach.guards[bo].loop_id = none
  beach.guards[cy].hours = OwnHours { start: 630 }
  expect moves(Day(beach), ann) == "600 Near, 633 off"
}

type Few = Int where 0 <= it <= 4
type Short = Int where 1 <= it <= 12
type Offset = Int where 0 <= it <= 90

// These count minutes from opening. If `until` isn't after `from`, they come to nothing.
data DrawnPull { guard: Few, from: Offset, until: Offset }
data DrawnCrowds { delay: Short, from: Offset, until: Offset }

// A loop of up to four towers and eight guards. `legs[0]` is the walk to the first tower. The crew
// and the interval are sums of two draws, since one draw leans toward the ends of its range.
data Setup {
  towers: Few,
  crew_draws: [Few; 2],
  legs: [Short; 5],
  interval_draws: [Short; 2],
  pull: DrawnPull,
  crowds: DrawnCrowds,
}

fn Setup.crew_size(self) -> Int { @crew_draws.sum(it => Int(it)) }

fn Setup.interval(self) -> Int { @interval_draws.sum(it => Int(it)) }

fn legs_of(setup: Setup) -> List<Int> {
  var legs = setup.legs.map(leg => Int(leg))

  // With one tower, the walk back is the walk there.
  if setup.towers == 1 { legs[1] = legs[0] }
  legs
}

// Loop n has the id n, its towers count from 100 + 10n and its guards from 200 + 10n. The loops'
// towers and guards are dealt out in turn, behind a closed tower and a guard who's off.
fn beach_of(setups: [Setup]) -> Plan {
  var beach = Plan {
    name: "Generated",
    hours: random_hours,
    towers: [Tower { id: 190, name: "Closed" }],
    guards: [Guard { id: 290, name: "Off" }],
  }

  for id, setup in setups {
    beach.loops.push(Loop { id, name: "Loop", interval: setup.interval() })
    var from = Site.station
    for at, minutes in legs_of(setup)[..setup.towers + 1] {
      to = if at < setup.towers { Site.tower(100 + 10 * id + at) } else { Site.station }
      beach.walks.push(TimedWalk { from, to, minutes })
      if to is :tower(tower) {
        beach.towers.push(Tower { id: tower, name: "{at}", loop_id: id })
      }

      from = to
    }

    for at in 0..setup.crew_size() {
      beach.guards.push(Guard { id: 200 + 10 * id + at, name: "Guard", loop_id: id })
    }
  }

  beach.towers.sort_by(tower => tower.id % 10)
  beach.guards.sort_by(guard => guard.id % 10)
  beach
}

// The setup's pull and crowds, with the pull in the given loop.
fn trial_of(setup: Setup, loop_id: Id) -> Trial {
  (pull, crowds, opens) = (setup.pull, setup.crowds, random_opening)
  Trial {
    pull: pulling(200 + 10 * loop_id + pull.guard, opens + pull.from, opens + pull.until).pull,
    crowds: crowded(opens + crowds.from, opens + crowds.until, crowds.delay).crowds,
  }
}

// Only the first tower and the last have their walks to the station timed.
fn model_towers(setup: Setup) -> List<ModelTower> {
  legs = legs_of(setup)
  List.filled_by(setup.towers, at => ModelTower {
    walk_there: legs[at],
    walk_to_station: if at == 0 {
      legs[0]
    } else if at == setup.towers - 1 {
      legs[at + 1]
    } else {
      5
    },
  })
}

// One of the loops as the model is given it, with everyone there all day. The pull and the crowds
// are those of the loop that's `tried`. The crowds slow every loop.
fn model_loop(setups: [Setup], loop_id: Id, tried: Id) -> ModelLoop {
  (setup, pull, crowds) = (setups[loop_id], setups[tried].pull, setups[tried].crowds)
  guards = List.filled_by(setup.crew_size(), at => {
    is_pulled = loop_id == tried and at == pull.guard
    pulled = if is_pulled { Period { from: pull.from, until: pull.until } } else { Period {} }
    ModelGuard { shift: Period { from: 0, until: random_minutes }, pulled }
  })

  ModelLoop {
    closing: random_minutes,
    interval: setup.interval(),
    handover: 0,
    towers: model_towers(setup),
    guards,
    crowded: Period { from: crowds.from, until: crowds.until },
    crowd_delay: crowds.delay,
  }
}

// What one loop's guards do, in the model's words.
fn words_of(day: Day, loop_id: Id) -> List<List<Text>> {
  crew = List
    .filled_by(day.plan.guards.size, at => at)
    .filter(at => day.plan.guards[at].loop_id == loop_id)

  day.frames.map(posts => crew.map(at => word_for(day.plan, posts[at])))
}

test "a day agrees with a plain model of chairs and queues" (setup: Setup) {
  day = Day(beach_of([setup]), trial_of(setup, 0))
  expect words_of(day, 0) == model_day(model_loop([setup], 0, 0))
}

type OneOfThree = Int where 0 <= it <= 2

test "each of three loops does as the model would with no others" (
  setups: [Setup; 3],
  tried: OneOfThree,
) {
  day = Day(beach_of(setups), trial_of(setups[tried], tried))
  for id in 0..setups.size {
    expect words_of(day, id) == model_day(model_loop(setups, id, tried))
  }
}

// Many begin before opening or end after closing, and a few miss the day.
fn random_shifts(seed: u32, loop_id: Id) -> List<Period> {
  var rng = random.stream(seed, loop_id)
  List.filled_by(8, _ => {
    from = if rng.chance(0.6) { -rng.below(5) } else { rng.below(random_minutes + 5) }
    Period { from, until: from + 1 + rng.below(random_minutes + 20) }
  })
}

test "three loops on staggered shifts each do as the model would" (
  setups: [Setup; 3],
  tried: OneOfThree,
  seed: u32,
) {
  var beach = Plan { ..beach_of(setups), handover: 1 + Int(seed) % 45 }
  ticked = random.stream(seed, 3).sample([0, 1, 2, 3, 4, 5, 6, 7], each(0, 5))
  for edit guard in beach.guards {
    shift = random_shifts(seed, guard.loop_id else continue)[guard.id % 10]
    guard.hours = OwnHours { start: random_opening + shift.from, end: random_opening + shift.until }
    guard.leaves_on_time = ticked.has(guard.id % 10)
  }

  day = Day(beach, trial_of(setups[tried], tried))
  for id in 0..setups.size {
    var rota = ModelLoop { ..model_loop(setups, id, tried), handover: beach.handover }
    for at, edit guard in rota.guards {
      guard.shift = random_shifts(seed, id)[at]
      guard.leaves_on_time = ticked.has(at)
    }

    expect words_of(day, id) == model_day(rota)
  }
}

test "where everyone's hours cover the day, no handover changes it" (seed: u32, handover: Minutes) {
  var beach = Plan { ..random_plan(seed), handover }
  for edit guard in beach.guards {
    guard.hours = OwnHours {
      start: random_opening - guard.id % 2,
      end: random_closing + guard.id % 3,
    }
  }

  expect Day(beach, random_trial(seed)).frames == Day(random_plan(seed), random_trial(seed)).frames
}

test "the ticks change nothing until the first ticked guard's end" (seed: u32) {
  beach = punctual_plan(seed)
  unticked = Plan { ..beach, guards: beach.guards.map(it => Guard { ..it, leaves_on_time: false }) }
  ends = beach.guards
    .filter(it => it.leaves_on_time and beach.works_today(it))
    .map(it => beach.hours_of(it).end)
  count = (ends.min() else random_closing) - random_opening
  expect Day(beach, random_trial(seed)).frames[..count]
    == Day(unticked, random_trial(seed)).frames[..count]
}

test "a tick makes no difference to a guard who ends at closing" (seed: u32) {
  var beach = staggered_plan(seed)
  for edit guard in beach.guards {
    guard.leaves_on_time = (guard.hours.end else random_closing) >= random_closing
  }

  expect Day(beach, random_trial(seed)).frames
    == Day(staggered_plan(seed), random_trial(seed)).frames
}
