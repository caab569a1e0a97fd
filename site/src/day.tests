import random
import ./helpers {
  ann, bo, crowded, cy, di, ed, pulling, punctual_plan, random_plan, random_trial, small_plan,
  staggered_plan, two_loops,
}
import ./clock { Span }
import ./plan { Guard, Loop, Minutes, OwnHours, Site, TimedWalk, Tower }

fn word_for(plan: Plan, post: Post) -> Text {
  match post {
    :watching(tower) => plan.site_name(:tower(tower))
    :walking(_) => "walk"
    :resting(_) => "rest"
    :off_shift => "off"
  }
}

// Each change of a guard's post, as in "630 to Near".
fn moves(day: Day, guard: Int) -> Text {
  var changes = List<Text>()
  for at, posts in day.frames {
    if at > 0 and posts[guard] == day.frames[at - 1][guard] { continue }
    changes.push("{600 + at} {word_for(day.plan, posts[guard])}")
  }

  changes.join(", ")
}

test "a relief ripples round the loop, one walk after another" {
  day = Day(small_plan())
  expect moves(day, ann) == "600 Near, 632 walk, 635 Far, 665 walk, 670 rest, 690 walk, 692 Near"
  expect moves(day, bo) == "600 Far, 635 walk, 640 rest, 660 walk, 662 Near, 692 walk, 695 Far"
  expect moves(day, cy) == "600 rest, 630 walk, 632 Near, 662 walk, 665 Far, 695 walk, 700 rest"
}

test "slow walks come out of the break, and the next relief leaves on time" {
  day = Day(small_plan(), crowded(630, 650, 4))
  expect moves(day, bo) == "600 Far, 643 walk, 652 rest, 660 walk, 662 Near, 692 walk, 695 Far"
}

test "a relief waits for someone to come back, and later ones are on the clock again" {
  day = Day(small_plan(), crowded(630, 660, 8))
  expect moves(day, bo) == "600 Far, 651 walk, 664 rest, 665 walk, 667 Near, 692 walk, 695 Far"
}

test "an empty chair is covered at once, and then nobody moves until the pulled guard is back" {
  day = Day(small_plan(), pulling(32, 610, 680))
  expect moves(day, cy) == "600 rest, 611 walk, 613 Near, 683 walk, 686 Far, 697 walk, 702 rest"
  expect moves(day, bo) == "600 Far, 610 off, 680 rest, 681 walk, 683 Near, 694 walk, 697 Far"
  expect moves(day, ann) == "600 Near, 613 walk, 616 Far, 686 walk, 691 rest, 692 walk, 694 Near"
}

test "with two spare guards, they set off in turn and one is enough for an empty chair" {
  var roomy = small_plan()
  roomy.guards.push(Guard { id: 34, name: "Di", loop_id: 1 })
  expect moves(Day(roomy), bo) == "600 Far, 635 walk, 640 rest, 690 walk, 692 Near"
  expect moves(Day(roomy, pulling(32, 610, 720)), di).starts_with("600 rest, 630 walk")
}

test "with no spare guard, or no towers, nobody moves" {
  var lean = small_plan()
  lean.guards[cy].loop_id = none
  expect [ann, bo, cy].map(guard => moves(Day(lean), guard)) == ["600 Near", "600 Far", "600 off"]
  expect moves(Day(Plan { ..small_plan(), towers: [] }), ann) == "600 rest"
}

test "each loop keeps to its own interval" {
  day = Day(two_loops())
  expect moves(day, cy) == "600 rest, 630 walk, 632 Near, 662 walk, 665 Far, 695 walk, 700 rest"
  expect moves(day, di) == "600 Point, 650 walk, 655 rest, 690 walk, 695 Point"
  expect moves(day, ed) == "600 rest, 645 walk, 650 Point, 695 walk, 700 rest"
}

test "an empty chair is covered by its own loop, whatever another is doing" {
  // Cy is on the way to Near when Di is pulled, and that's no help to Point.
  day = Day(two_loops(), pulling(34, 630, 720))
  expect moves(day, ed) == "600 rest, 631 walk, 636 Point"
  expect moves(Day(two_loops(), pulling(34, 610, 720)), cy).starts_with("600 rest, 630 walk")
  expect moves(Day(two_loops(), pulling(32, 610, 720)), ed).starts_with("600 rest, 645 walk")
}

test "a late guard opens no tower, and comes to the station as after a pull" {
  var beach = small_plan()
  beach.guards[ann].hours = OwnHours { start: 615 }
  day = Day(beach)
  expect moves(day, ann).starts_with("600 off, 615 rest, 630 walk, 632 Near")
  expect moves(day, bo).starts_with("600 Near") and moves(day, cy).starts_with("600 Far")
}

test "a guard who's left with no minutes takes no chair, and never comes" {
  var beach = small_plan()
  beach.guards[ann].hours = each(OwnHours { end: 600 }, OwnHours { start: 720 })
  expect [ann, bo, cy].map(guard => moves(Day(beach), guard)) == ["600 off", "600 Near", "600 Far"]
}

test "a guard at the station goes home at their end, even as an empty chair calls" {
  var beach = small_plan()
  beach.guards[cy].hours = OwnHours { end: 611 }
  expect moves(Day(beach, pulling(32, 610, 720)), cy) == "600 rest, 611 off"
}

test "a guard in a chair stays past their end, and goes home on reaching the station" {
  var beach = small_plan()
  beach.guards[bo].hours = OwnHours { end: 615 }
  beach.guards[cy].hours = OwnHours { start: 629 }
  expect moves(Day(beach), bo) == "600 Far, 635 walk, 640 off"
}

test "a guard comes back from a pull only before their end" {
  var beach = small_plan()
  beach.guards[bo].hours = OwnHours { end: 660 }
  expect moves(Day(beach, pulling(32, 610, 659)), bo) == "600 Far, 610 off, 659 rest, 660 off"
  expect moves(Day(beach, pulling(32, 610, each(660, 661))), bo) == "600 Far, 610 off"
}

test "a chair calls for cover as its guard is due off, and the round stops there" {
  var beach = small_plan()
  beach.guards[ann].hours = OwnHours { end: 630 }
  day = Day(beach)
  expect moves(day, cy) == "600 rest, 610 walk, 612 Near"
  expect moves(day, ann) == "600 Near, 612 walk, 614 rest, 630 off"
  expect moves(day, bo) == "600 Far"
}

test "the station keeps a guard who's due off, unless a chair is empty" {
  var beach = small_plan()
  beach.guards[cy].hours = OwnHours { end: 650 }
  expect moves(Day(beach), cy) == "600 rest, 650 off"
  expect moves(Day(Plan { ..beach, handover: 19 }), cy).starts_with("600 rest, 630 walk")
  expect moves(Day(beach, pulling(32, 640, 720)), cy) == "600 rest, 641 walk, 643 Near"
}

test "an empty chair in another loop keeps nobody on" {
  var beach = two_loops()
  beach.guards.truncate(3)
  beach.guards[cy].hours = OwnHours { end: 650 }
  expect moves(Day(beach), cy) == "600 rest, 650 off"
}

// The small plan, where this guard leaves on time and is due off for only a minute.
fn leaving(guard: Int, end: Int) -> Plan {
  var beach = Plan { ..small_plan(), handover: 1 }
  beach.guards[guard].hours = OwnHours { end }
  beach.guards[guard].leaves_on_time = true
  beach
}

test "a guard who leaves on time goes home in the middle of a walk to the station" {
  expect moves(Day(leaving(bo, 638)), bo) == "600 Far, 635 walk, 638 off"
}

test "a round stops when its walker leaves on time, even in the minute that they'd arrive" {
  end = each(634, 635)
  day = Day(leaving(ann, end))
  expect moves(day, ann) == "600 Near, 632 walk, {end} off" and moves(day, bo) == "600 Far"
}

// Bo is due off from 10:14, and the cover takes five minutes to come round to him.
test "a guard who leaves on time waits to be relieved, and goes home from the chair" {
  day = Day(leaving(bo, 615))
  expect moves(day, bo) == "600 Far, 619 off"
  expect moves(day, ann).starts_with("600 Near, 616 walk, 619 Far")
  expect moves(Day(Plan { ..leaving(bo, 615), handover: 5 }), bo) == "600 Far, 615 off"
}

test "a guard who leaves on time keeps their chair until closing if nobody comes" {
  var beach = leaving(bo, 615)
  beach.guards.truncate(2)
  expect moves(Day(beach), bo) == "600 Far"
}

test "a guard who leaves on time isn't relieved by one who goes home on the way" {
  var beach = leaving(bo, 615)
  beach.guards[ann].hours = OwnHours { end: 619 }
  beach.guards[ann].leaves_on_time = true
  day = Day(beach)
  expect moves(day, ann) == "600 Near, 616 walk, 619 off" and moves(day, bo) == "600 Far"
}

test "a guard who leaves on time doesn't go on to an empty chair after their end" {
  var beach = leaving(ann, 615)
  beach.guards[bo].loop_id = none
  beach.guards[cy].hours = OwnHours { start: 630 }
  expect moves(Day(beach), ann) == "600 Near, 633 off"
}

type Few = Int where 0 <= it <= 4
type Short = Int where 1 <= it <= 12
type Offset = Int where 0 <= it <= 90

// A loop of up to four towers and eight guards. `legs[0]` is the walk to the first tower.
data Setup {
  towers: Few,
  guards: (Few, Few),
  legs: [Short; 5],
  interval: (Short, Short),
  pull: (Few, Offset, Offset),
  crowds: (Short, Offset, Offset),
}

// The same loop told from the chairs' side, with queues and countdowns in place of posts. Each
// minute gives a word for each guard: the number of their chair, "walk", "rest" or "off". `shifts`
// has each guard's hours, in minutes from opening, and `ticked` the guards who leave on time.
fn model(
  setup: Setup,
  legs: [Int],
  shifts: [Span],
  handover: Int,
  ticked: List<Int> = [],
) -> List<List<Text>> {
  (count, interval) = (setup.guards.0 + setup.guards.1, setup.interval.0 + setup.interval.1)
  (pulled, leaves, returns) = setup.pull
  early = List.filled_by(count, at => at).filter(at => shifts[at].start <= 0 < shifts[at].end)
  var chairs =
    List.filled_by(setup.towers, at => if at < early.size { some(early[at]) } else { none })
  var queue = early.filter(guard => not chairs.has(guard))
  var walkers = List<(Int, Int, Int)>()  // Who, on which leg, and for how many more minutes.
  var is_due = false, minutes = List<List<Text>>()
  for minute in 0..120 {
    extra = if setup.crowds.1 <= minute < setup.crowds.2 { setup.crowds.0 } else { 0 }
    due_off = List.filled_by(count, guard => {
      shifts[guard].end < 120 and shifts[guard].end - handover <= minute and not chairs.has(none)
    })

    gap = chairs.find_where(sitter => due_off[sitter else return true])
    is_urgent = gap is some(empty) and not walkers.any(walker => walker.1 <= empty)
    if minute > 0 and minute % interval == 0 { is_due = true }
    if leaves <= minute < returns {
      chairs = chairs.map(sitter => if sitter == pulled { none } else { sitter })
      queue.retain(guard => guard != pulled)
      walkers.retain(walker => walker.0 != pulled)
    }

    leaving_now = ticked.filter(guard => minute >= shifts[guard].end)
    walkers.retain(walker => not leaving_now.has(walker.0))

    var onward = List<(Int, Int, Int)>(), back = List<Int>(), changed = List<Int>()
    spare = queue.find_where(guard => minute < shifts[guard].end and not due_off[guard])
    if minute > 0 and setup.towers > 0 and (is_due or is_urgent) and spare is some(place) {
      onward.push((queue.remove(place), 0, legs[0] + extra))
      is_due = false
    }

    for (guard, leg, left) in walkers.sorted() {
      if left > 1 or changed.has(leg) {
        onward.push((guard, leg, left - 1))
      } else if leg == setup.towers {
        back.push(guard)
      } else {
        if chairs[leg] is some(sitter) and not leaving_now.has(sitter) {
          // Only the last tower and the first have their walks to the station timed.
          home = if leg == setup.towers - 1 {
            legs[leg + 1]
          } else if leg == 0 {
            legs[0]
          } else {
            5
          }

          (next, length) = if due_off[sitter] {
            (Int(setup.towers), home)
          } else {
            (leg + 1, legs[leg + 1])
          }

          onward.push((sitter, next, length + extra))
        }

        chairs[leg] = guard
        changed.push(leg)
      }
    }

    for guard in 0..count {
      is_away = guard == pulled and leaves <= minute < returns
      is_back = guard == pulled and leaves < returns and minute == returns
      start = shifts[guard].start
      if (0 < start == minute and not is_away) or (is_back and start <= minute) { back.push(guard) }
    }

    queue.append(back.sorted())
    queue.retain(guard => minute < shifts[guard].end)
    walkers = onward
    minutes.push(List.filled_by(count, guard => {
      if chairs.find(guard) is some(chair) { return "{chair}" }
      if queue.has(guard) { return "rest" }
      if walkers.any(walker => walker.0 == guard) { "walk" } else { "off" }
    }))
  }

  minutes
}

fn legs_of(setup: Setup) -> List<Int> {
  var legs = setup.legs.map(leg => Int(leg))

  // With one tower, the walk back is the walk there.
  if setup.towers == 1 { legs[1] = legs[0] }
  legs
}

// Loop n has the id n, its towers count from 100 + 10n and its guards from 200 + 10n. The loops'
// towers and guards are dealt out in turn, behind a closed tower and a guard who's off.
fn beach_of(setups: [Setup]) -> Plan {
  var beach = Plan {
    name: "Generated",
    hours: Span { start: 607, end: 727 },
    towers: [Tower { id: 190, name: "Closed" }],
    guards: [Guard { id: 290, name: "Off" }],
  }

  for id, setup in setups {
    beach.loops.push(Loop { id, name: "Loop", interval: setup.interval.0 + setup.interval.1 })
    var from = Site.station
    for at, minutes in legs_of(setup)[..setup.towers + 1] {
      to = if at < setup.towers { Site.tower(100 + 10 * id + at) } else { Site.station }
      beach.walks.push(TimedWalk { from, to, minutes })
      if to is :tower(tower) {
        beach.towers.push(Tower { id: tower, name: "{at}", loop_id: id })
      }

      from = to
    }

    for at in 0..setup.guards.0 + setup.guards.1 {
      beach.guards.push(Guard { id: 200 + 10 * id + at, name: "Guard", loop_id: id })
    }
  }

  beach.towers.sort_by(tower => tower.id % 10)
  beach.guards.sort_by(guard => guard.id % 10)
  beach
}

// The setup's trouble, with its pull in the given loop.
fn trouble_of(setup: Setup, loop_id: Id) -> Trial {
  Trial {
    pull: pulling(200 + 10 * loop_id + setup.pull.0, 607 + setup.pull.1, 607 + setup.pull.2).pull,
    crowds: crowded(607 + setup.crowds.1, 607 + setup.crowds.2, setup.crowds.0).crowds,
  }
}

// What one loop's guards do, in the model's words.
fn words_of(day: Day, loop_id: Id) -> List<List<Text>> {
  crew = List
    .filled_by(day.plan.guards.size, at => at)
    .filter(at => day.plan.guards[at].loop_id == loop_id)

  day.frames.map(posts => crew.map(at => word_for(day.plan, posts[at])))
}

const whole_days = [Span { start: 0, end: 120 }; 8]

test "a day agrees with a plain model of chairs and queues" (setup: Setup) {
  day = Day(beach_of([setup]), trouble_of(setup, 0))
  expect words_of(day, 0) == model(setup, legs_of(setup), whole_days, 0)
}

type OneOfThree = Int where 0 <= it <= 2

test "each of three loops does as the model would with no others" (
  setups: [Setup; 3],
  troubled: OneOfThree,
) {
  day = Day(beach_of(setups), trouble_of(setups[troubled], troubled))
  for id, setup in setups {
    pull = if id == troubled { setup.pull } else { (0, 0, 0) }
    alone = Setup { ..setup, pull, crowds: setups[troubled].crowds }
    expect words_of(day, id) == model(alone, legs_of(alone), whole_days, 0)
  }
}

// Many begin before opening or end after closing, and a few miss the day.
fn random_shifts(seed: u32, loop_id: Id) -> List<Span> {
  var rng = random.stream(seed, loop_id)
  List.filled_by(8, _ => {
    start = if rng.chance(0.6) { -rng.below(5) } else { rng.below(125) }
    Span { start, end: start + 1 + rng.below(140) }
  })
}

test "three loops on staggered shifts each do as the model would" (
  setups: [Setup; 3],
  troubled: OneOfThree,
  seed: u32,
) {
  var beach = Plan { ..beach_of(setups), handover: 1 + Int(seed) % 45 }
  ticked = random.stream(seed, 3).sample([0, 1, 2, 3, 4, 5, 6, 7], each(0, 5))
  for edit guard in beach.guards {
    own = random_shifts(seed, guard.loop_id else continue)[guard.id % 10]
    guard.hours = OwnHours { start: 607 + own.start, end: 607 + own.end }
    guard.leaves_on_time = ticked.has(guard.id % 10)
  }

  day = Day(beach, trouble_of(setups[troubled], troubled))
  for id, setup in setups {
    pull = if id == troubled { setup.pull } else { (0, 0, 0) }
    alone = Setup { ..setup, pull, crowds: setups[troubled].crowds }
    expect words_of(day, id)
      == model(alone, legs_of(alone), random_shifts(seed, id), beach.handover, ticked: ticked)
  }
}

test "where everyone's hours cover the day, no handover changes it" (seed: u32, handover: Minutes) {
  var beach = Plan { ..random_plan(seed), handover }
  for edit guard in beach.guards {
    guard.hours = OwnHours { start: 607 - guard.id % 2, end: 727 + guard.id % 3 }
  }

  expect Day(beach, random_trial(seed)).frames == Day(random_plan(seed), random_trial(seed)).frames
}

test "the ticks change nothing until the first ticked guard's end" (seed: u32) {
  beach = punctual_plan(seed)
  unticked = Plan { ..beach, guards: beach.guards.map(it => Guard { ..it, leaves_on_time: false }) }
  ends = beach.guards
    .filter(it => it.leaves_on_time and beach.works_today(it))
    .map(it => beach.hours_of(it).end)
  count = (ends.min() else 727) - 607
  expect Day(beach, random_trial(seed)).frames[..count]
    == Day(unticked, random_trial(seed)).frames[..count]
}

test "a tick makes no difference to a guard who ends at closing" (seed: u32) {
  var beach = staggered_plan(seed)
  for edit guard in beach.guards { guard.leaves_on_time = (guard.hours.end else 727) >= 727 }
  expect Day(beach, random_trial(seed)).frames
    == Day(staggered_plan(seed), random_trial(seed)).frames
}
