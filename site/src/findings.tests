import ./helpers {
  ann, bo, cy, far, near, pulling, punctual_plan, random_clock, random_closing, random_plan,
  random_trial, small_plan, staggered_plan,
}
import ./plan { Guard, Loop, OwnHours, Plan }
import ./post { Post }

fn lines(day: Day) -> List<Text> { findings_of(day).map(it => "{it.span.label()} {it.text}") }

test "a sound plan has no findings" { expect lines(Day(small_plan())).is_empty() }

test "a pull is followed through to all that it causes" {
  var beach = small_plan()
  beach.guards[ann].is_rookie = true
  beach.towers[far].needs = ["Board", "Radio"]
  beach.guards[bo].qualifications = ["Board", "Radio"]
  beach.guards[cy].qualifications = ["Radio"]
  expect lines(Day(beach, pulling(32, 610, 680))) == [
    "10:10–10:16 Right is unwatched for 6 min",
    "10:10–10:13 Ann is alone at Near for 3 min",
    "10:13–11:23 Cy sits at Near for 1 h 10 min",
    "10:16–11:26 Ann reaches Far without Board and Radio",
    "10:16–11:26 Ann sits at Far for 1 h 10 min",
    "11:26–11:37 Cy reaches Far without Board",
    "11:31–11:32 Ann gets a break of only 1 min",
  ]
}

test "stretches that are unwatched together count once" {
  var beach = small_plan()
  beach.towers[near].sees = [11]
  found = findings_of(Day(beach, pulling(32, 610, 680)))
  expect found.count(finding => finding.flaw == :unwatched) == 2
  expect Flaw.all.map(flaw => score(found, flaw)) == [6, 0, 0, 2, 1, 0, 0]
}

fn lines_about(beach: Plan, subject: Id) -> List<Text> {
  own = findings_of(Day(beach)).filter(it => it.subject == subject)
  own.map(it => "{it.span.label()} {it.text}")
}

test "a guard is reported at every tower that's beyond them, and at every turn there" {
  var beach = small_plan()
  beach.towers[near].needs = ["Radio"]
  beach.towers[far].needs = ["Board"]
  expect lines_about(beach, 31) == [
    "10:00–10:32 Ann reaches Near without Radio",
    "10:35–11:05 Ann reaches Far without Board",
    "11:32–12:00 Ann reaches Near without Radio",
  ]
}

test "each of a guard's overlong turns and short breaks is listed" {
  beach = Plan { ..small_plan(), hours: Span { start: 600, end: 760 } }
  expect lines_about(Plan { ..beach, longest_turn: 29 }, 33) == [
    "10:32–11:02 Cy sits at Near for 30 min",
    "11:05–11:35 Cy sits at Far for 30 min",
    "12:02–12:32 Cy sits at Near for 30 min",
  ]

  expect lines_about(Plan { ..beach, shortest_break: 21 }, 32)
    == ["10:40–11:00 Bo gets a break of only 20 min", "12:10–12:30 Bo gets a break of only 20 min"]
}

// The last guard waits until 10:30, and then moves on a tower every 56 minutes until closing.
test "ten towers and eleven guards leave people over five hours without a break" {
  beach = Plan {
    name: "Long Beach",
    longest_turn: 90,
    loops: [Loop { id: 1, name: "Loop" }],
    towers: List.filled_by(10, at => Tower { id: 20 + at, name: "T{at}", loop_id: 1 }),
    guards: List.filled_by(11, at => Guard { id: 40 + at, name: "G{at}", loop_id: 1 }),
  }

  expect lines_about(beach, 50) == ["10:30–18:00 G10 goes 7 h 30 min without a proper break"]
}

// With nobody to spare, Ann is never relieved.
test "a guard is held over until closing or a pull, and doesn't come back from that" {
  var beach = Plan { ..small_plan(), longest_turn: 120 }
  beach.guards.truncate(2)
  beach.guards[ann].hours = OwnHours { end: 660 }
  expect lines(Day(beach)) == ["11:00–12:00 Ann is held over for 1 h"]
  expect lines(Day(beach, pulling(31, 670, 675)))
    == ["11:00–11:10 Ann is held over for 10 min", "11:10–12:00 Left is unwatched for 50 min"]
  expect lines(Day(beach, pulling(31, 660, 675))) == ["11:00–12:00 Left is unwatched for 1 h"]
}

// The model reads the frames a minute at a time, and shares no code with the findings.
fn chair_of(plan: Plan, post: Post) -> Tower? {
  plan.towers.first_where(tower => post == :watching(tower.id))
}

// The positions of the guards who can see the stretch.
fn eyes_on(plan: Plan, posts: [Post], stretch: Id) -> List<Int> {
  List
    .filled_by(posts.size, at => at)
    .filter(at => chair_of(plan, posts[at]) is some(tower) and tower.sees.has(stretch))
}

// The spans of the day's minutes that pass the test, which is given their frame.
fn spells(day: Day, is_so: fn([Post]) -> Bool) -> List<Span> {
  var spans = List<Span>()
  for at, posts in day.frames {
    if not is_so(posts) { continue }
    minute = day.plan.hours.start + at
    if at == 0 or not is_so(day.frames[at - 1]) { spans.push(Span { start: minute, end: minute }) }
    spans[spans.size - 1].end += 1
  }

  spans
}

fn model(day: Day) -> List<Finding> {
  plan = day.plan
  var found = List<Finding>()
  for stretch in plan.stretches {
    for span in spells(day, posts => eyes_on(plan, posts, stretch.id).is_empty()) {
      text = "{stretch.name} is unwatched for {length_label(span.end - span.start)}"
      found.push(Finding { flaw: :unwatched, subject: stretch.id, span, text })
    }
  }

  for at, guard in plan.guards {
    for (flaw, span, what) in model_of_guard(day, at, guard) {
      found.push(Finding { flaw, subject: guard.id, span, text: "{guard.name} {what}" })
    }
  }

  found
}

fn model_of_guard(day: Day, at: Int, guard: Guard) -> List<(Flaw, Span, Text)> {
  plan = day.plan
  var found = List<(Flaw, Span, Text)>()
  for tower in plan.towers {
    missing = tower.needs.filter(need => not guard.qualifications.has(need)).join(" and ")
    for span in spells(day, posts => posts[at] == :watching(tower.id)) {
      if missing != "" {
        found.push((:unqualified, span, "reaches {tower.name} without {missing}"))
      }

      length = span.end - span.start
      if length > plan.longest_turn {
        found.push((:overlong, span, "sits at {tower.name} for {length_label(length)}"))
      }
    }

    lonely = spells(day, posts => {
      company = tower.sees.flat_map(stretch => eyes_on(plan, posts, stretch))
      guard.is_rookie
        and posts[at] == :watching(tower.id)
        and company.all(other => plan.guards[other].is_rookie)
    })

    for span in lonely {
      found.push(
        (:alone, span, "is alone at {tower.name} for {length_label(span.end - span.start)}")
      )
    }
  }

  walks = spells(day, posts => posts[at] is :walking(_))
  for span in spells(day, posts => posts[at] is :resting(_)) {
    is_break =
      walks.any(walk => walk.end == span.start) and walks.any(walk => walk.start == span.end)
    length = span.end - span.start
    if is_break and length < plan.shortest_break {
      found.push((:short_break, span, "gets a break of only {length_label(length)}"))
    }
  }

  for span in model_of_work(day, at) {
    length = span.end - span.start
    if length > plan.longest_without_break {
      found.push((:no_break, span, "goes {length_label(length)} without a proper break"))
    }
  }

  end = guard.hours.end else plan.hours.end
  if spells(day, posts => posts[at] is :watching(_) | :walking(_)).last() is some(last)
      and last.end > end {
    span = Span { start: end, end: last.end }
    found.push((:held_over, span, "is held over for {length_label(last.end - end)}"))
  }

  found
}

// The proper rests cut the day into pieces, and each is trimmed to the work that's in it.
fn model_of_work(day: Day, at: Int) -> List<Span> {
  hours = day.plan.hours
  rests = spells(day, posts => posts[at] is :resting(_))
  proper = rests.filter(rest => rest.end - rest.start >= day.plan.shortest_break)
  cuts = [hours.start] + proper.map(rest => rest.start) + [hours.end]
  work = spells(day, posts => posts[at] is :watching(_) | :walking(_))
  var pieces = List<Span>()
  for piece in 1..cuts.size {
    inside = work.filter(span => cuts[piece - 1] <= span.start < cuts[piece])
    first = inside.first() else continue
    pieces.push(Span { start: first.start, end: inside[inside.size - 1].end })
  }

  pieces
}

fn in_order(found: [Finding]) -> List<Finding> {
  found.sorted_by(it => (it.span.start, it.subject, Int(it.flaw)))
}

test "the findings and the figures agree with a plain model" (seed: u32) {
  day = Day(each(random_plan(seed), staggered_plan(seed), punctual_plan(seed)), random_trial(seed))
  (found, expected) = (findings_of(day), model(day))
  expect in_order(found) == in_order(expected)
  expect found.map(it => it.span.start) == expected.map(it => it.span.start).sorted()

  for flaw in Flaw.all {
    spans = expected.filter(it => it.flaw == flaw).map(it => it.span)
    minutes = random_clock().count(minute => spans.any(span => span.start <= minute < span.end))
    expect score(found, flaw) == if flaw is :unwatched | :alone { minutes } else { spans.size }
  }
}

test "the random beaches have several findings of each kind for one guard" {
  days = List.filled_by(20, seed => Day(random_plan(u32(seed)), random_trial(u32(seed))))
  flaw = each(Flaw.unqualified, :alone, :overlong, :short_break, :no_break)
  expect days.map(findings_of).count(found => {
    found.any(one => found.count(it => it.flaw == flaw and it.subject == one.subject) > 1)
  }) >= 3
}

test "the staggered beaches hold guards over, both until they go home and until closing" {
  found = List.filled_by(20, seed => findings_of(Day(staggered_plan(u32(seed))))).flat_map(it => it)
  until_closing = each(true, false)
  expect found.count(
    it => it.flaw == :held_over and (it.span.end == random_closing) == until_closing
  ) >= 3
}
