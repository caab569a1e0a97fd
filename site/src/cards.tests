import random
import ./clock { time_label }
import ./findings { findings_of }
import ./helpers {
  ann, bo, cy, far, near, punctual_plan, random_closing, random_opening, random_plan, small_plan,
  staggered_plan,
}
import ./plan { OwnHours, Plan, Site }

test "a stop has a warning for each thing that's wrong with it" {
  var beach = Plan { ..small_plan(), longest_turn: 30, shortest_break: 21 }
  beach.guards[ann].is_rookie = true
  beach.towers[near].needs = ["Radio"]
  beach.towers[far].sees = [13]
  day = Day(beach)
  expect cards_of(day, findings_of(day))[ann].stops.map(stop => stop.warnings.join(", ")) == [
    "Not qualified for this tower, Alone 10:00–10:32, Overlong turn",
    "Alone 10:35–11:05",
    "Short break",
    "Not qualified for this tower, Alone 11:32–12:00",
  ]
}

// Far is empty when Cy relieves Ann, so she goes on to it, though her end has passed.
test "being held over is on the last stop, and not on the one where it begins" {
  var beach = Plan { ..small_plan(), longest_turn: 120 }
  beach.guards[ann].hours = OwnHours { end: 615 }
  beach.guards[bo].loop_id = none
  beach.guards[cy].hours = OwnHours { start: 630 }
  day = Day(beach)
  expect cards_of(day, findings_of(day))[ann].stops
      .map(it => "{it.place}: {it.warnings.join(", ")}")
    == ["Near: ", "Far: Held over 10:15–12:00"]
}

// The guard's stops, read from the frames a minute at a time.
fn model(day: Day, guard: Int) -> List<Text> {
  plan = day.plan
  var lines = List<Text>(), since = plan.hours.start
  for at, posts in day.frames {
    (post, next, end) = (posts[guard], day.frames.get(at + 1), plan.hours.start + at + 1)
    if next is some(later) and later[guard] == post { continue }
    if post is :watching(_) | :resting(_) {
      place = if post is :watching(id) { name_of(plan, :tower(id)) } else { "Rest" }
      then = if next is some(later) { leaving(plan, later, guard, post) } else { "Until closing" }
      lines.push("{time_label(since)}–{time_label(end)} {place}. {then}")
    }

    since = end
  }

  lines
}

fn leaving(plan: Plan, posts: [Post], guard: Int, was: Post) -> Text {
  if was is :resting(_) and posts[guard] == :off_shift { return "Until your shift ends" }
  if plan.guards[guard].leaves_on_time and posts[guard] == :off_shift {
    return "Wait for Guard {posts.find(was) else panic("the chair was left empty")}, then go home"
  }

  :walking(walk) = posts[guard] else panic("only a walk ends a turn")
  ends = [walk.from, walk.to]
  onward = match plan.walks.first_where(it => ends.has(it.from) and ends.has(it.to)) {
    some(timed) => "walk {timed.minutes} min to {name_of(plan, walk.to)}"
    none => "walk about 5 min to {name_of(plan, walk.to)} (not timed)"
  }

  relief = posts.find(was)
  if was is :watching(_) and relief is some(at) {
    "Wait for Guard {at}, {onward}"
  } else {
    "Then {onward}"
  }
}

// A random plan's towers are numbered from the id 20.
fn name_of(plan: Plan, site: Site) -> Text {
  if site is :tower(id) { plan.towers[id - 20].name } else { "Station" }
}

test "the cards tell each guard's day as it's played, with all of their findings" (seed: u32) {
  var beach = each(random_plan(seed), staggered_plan(seed), punctual_plan(seed))
  var rng = random.stream(seed, 2)
  beach.walks.retain(_ => rng.chance(0.7))
  day = Day(beach)
  found = findings_of(day)
  deck = cards_of(day, found)
  crew = beach.guards.filter(it => {
    it.loop_id is not none
      and (it.hours.start else 0) < random_closing
      and (it.hours.end else random_closing) > random_opening
  })

  expect deck.map(card => card.guard) == crew.sorted_by(it => it.loop_id else 0)

  for card in deck {
    expect card.loop_name == "Loop {card.guard.loop_id else -1}"
    expect card.stops.map(it => "{it.span.label()} {it.place}. {it.ending}")
      == model(day, card.guard.id - 40)

    expect card.stops.sum(it => it.warnings.size) == found.count(it => it.subject == card.guard.id)

    last = day.frames.find_last_where(posts => posts[card.guard.id - 40] != :off_shift)
      else panic("the guard never came")
    gone = random_opening + last + 1
    expect card.goes_home == if gone < random_closing { some(gone) } else { none }
    for held in found.filter(it => it.subject == card.guard.id and it.flaw == :held_over) {
      expect card.stops[card.stops.size - 1].warnings.has("Held over {held.span.label()}")
    }

    // The last stop to begin by the time that a spell does is its turn, or the rest before its
    // walk.
    for spell in found.filter(it => it.subject == card.guard.id and it.flaw == :no_break) {
      stop = card.stops.last_where(it => it.span.start <= spell.span.start) else panic("no stop")
      expect stop.warnings.has("No break {spell.span.label()}")
    }
  }
}

test "the punctual beaches cut walks short, and send guards home from a chair" {
  days = List.filled_by(100, seed => Day(punctual_plan(u32(seed))))
  early = days
    .flat_map(day => cards_of(day, []))
    .filter(it => it.guard.leaves_on_time and it.goes_home is not none)
  words = each("min to Station", "min to Tower", "then go home")
  expect early.count(card => card.stops[card.stops.size - 1].ending.contains(words)) >= 10
}
