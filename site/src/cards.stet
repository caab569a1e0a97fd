// What goes on each guard's rotation card, and on the card of unwatched water.
import ./clock { Span }
import ./day { Day }
import ./findings { Finding, is_flaw, is_guard_flaw, lists_the_flaws }
import ./plan { Guard, Id, Plan, ids_differ }
import ./post { Post, Walk }
import ./shifts { Stint, is_stint, leaves_at, stints }
import ./walks { is_untimed }

part proofs/cards

// A turn in a chair or a rest, with how it ends.
pub data Stop { span: Span, place: Text, is_rest: Bool, ending: Text, warnings: List<Text> }

// `goes_home` is none for a guard who's there until closing.
pub data Card { guard: Guard, loop_name: Text, stops: List<Stop>, goes_home: Int? }

spec fn has_no_stop_from(day: Day, guard: Int, minute: Int) -> Bool {
  opaque

  require 0 <= guard < day.plan.guards.size

  every at, posts in day.frames {
    if day.plan.hours.start + at >= minute { posts[guard] is :walking(_) | :off_shift }
  }
}

// A finding belongs on the stop where it begins. A spell of work may begin with a walk, which is no
// stop, and then it belongs on the rest before. Being held over belongs on the last stop.
spec fn belongs_on(day: Day, guard: Int, stop: Stop, finding: Finding) -> Bool {
  require 0 <= guard < day.plan.guards.size

  if finding.flaw == :held_over { return has_no_stop_from(day, guard, stop.span.end) }
  stop.span.start <= finding.span.start < stop.span.end
    or (finding.flaw == :no_break and stop.is_rest and finding.span.start == stop.span.end)
}

// The stop is a whole turn or rest of the guard's, and warns of just those of their findings that
// belong on it.
spec fn is_true_stop(day: Day, guard: Int, found: [Finding], stop: Stop) -> Bool {
  opaque

  require 0 <= guard < day.plan.guards.size

  own = found.filter(it => it.subject == day.plan.guards[guard].id)
  stop.warnings == own.filter(it => belongs_on(day, guard, stop, it)).map(warning)
    and any post: Post {
      is_stint(day, guard, Stint { span: stop.span, value: post }) and names_post(day, stop, post)
    }
}

// The harm: a guess passes for a walk that was timed. `text` ends the stop before this minute.
spec fn owns_up(day: Day, guard: Int, minute: Int, text: Str) -> Bool {
  opaque

  require 0 <= guard < day.plan.guards.size

  if day.frames.get(minute - day.plan.hours.start) is some(posts)
      and posts[guard] is :walking(walk)
      and is_untimed(day.plan, walk.from, walk.to) {
    text.ends_with(" (not timed)")
  }
}

spec fn names_post(day: Day, stop: Stop, post: Post) -> Bool {
  match post {
    :watching(id) => not stop.is_rest
      and any it in day.plan.towers { it.id == id and it.name == stop.place }
    :resting(_) => stop.is_rest
    else => false
  }
}

// These are all of the guard's turns and rests, in order.
spec fn are_stops_of(day: Day, guard: Int, found: [Finding], stops: [Stop]) -> Bool {
  opaque

  require 0 <= guard < day.plan.guards.size

  (every stop in stops { is_true_stop(day, guard, found, stop) })
    and (every stop in stops { owns_up(day, guard, stop.span.end, stop.ending) })
    and (every i in 1..stops.size { stops[i - 1].span.end <= stops[i].span.start })
    and every at, posts in day.frames {
      if posts[guard] is :watching(_) | :resting(_) {
        any stop in stops { stop.span.has(day.plan.hours.start + at) }
      }
    }
}

// The guard is there from their end until just this time, which is before closing, or else until
// closing.
spec fn is_home_time(day: Day, guard: Int, time: Int?) -> Bool {
  opaque

  require 0 <= guard < day.plan.guards.size

  (hours, end) = (day.plan.hours, day.plan.hours_of(day.plan.guards[guard]).end)
  (if time is some(minute) { end <= minute < hours.end })
    and every at in end - hours.start..day.frames.size {
      (day.frames[at][guard] == :off_shift) == (hours.start + at >= (time else hours.end))
    }
}

spec fn is_never_called_away(stops: [Stop]) -> Bool {
  every stop in stops { stop.ending != "Called away" }
}

spec fn is_true_card(day: Day, found: [Finding], card: Card) -> Bool {
  (any rota in day.plan.loops {
    card.guard.loop_id == rota.id and card.loop_name == rota.name
  })
    and any at, guard in day.plan.guards {
      guard == card.guard
        and are_stops_of(day, at, found, card.stops)
        and is_home_time(day, at, card.goes_home)
    }
}

// There's a card for each guard who works today, a loop at a time.
pub fn cards_of(day: Day, found: [Finding]) -> List<Card> {
  claim every guard in day.plan.guards {
    (any card in result { card.guard == guard })
      == (day.plan.works_today(guard) and any rota in day.plan.loops { guard.loop_id == rota.id })
  }

  claim every card in result { is_true_card(day, found, card) }

  // The harm: a printed card, which is of a day with no pull, leaves its guard guessing.
  claim if day.trial.pull is none {
    every card in result { is_never_called_away(card.stops) }
  }

  var cards = List<Card>()
  for rota in day.plan.loops {
    for at, guard in day.plan.guards {
      if guard.loop_id != rota.id or not day.plan.works_today(guard) { continue }
      cards.push(Card {
        guard,
        loop_name: rota.name,
        stops: stops_of(day, at, found),
        goes_home: home_time(day, at),
      })
    }
  }

  cards
}

fn home_time(day: Day, guard: Int) -> Int? {
  require 0 <= guard < day.plan.guards.size
  claim is_home_time(day, guard, result)

  minute = leaves_at(day, guard)
  if minute < day.plan.hours.end { minute } else { none }
}

fn stops_of(day: Day, guard: Int, found: [Finding]) -> List<Stop> {
  require 0 <= guard < day.plan.guards.size
  claim are_stops_of(day, guard, found, result)
  claim if day.trial.pull is none { is_never_called_away(result) }

  own = found.filter(finding => finding.subject == day.plan.guards[guard].id)
  all = stints(day, guard)
  var stops = List<Stop>()
  for at, stint in all {
    invariant every stop in stops { is_true_stop(day, guard, found, stop) }
    invariant every stop in stops { owns_up(day, guard, stop.span.end, stop.ending) }
    invariant if day.trial.pull is none { is_never_called_away(stops) }
    invariant every i in 1..stops.size { stops[i - 1].span.end <= stops[i].span.start }
    invariant if stops.last() is some(last) { at > 0 and last.span.end <= all[at - 1].span.end }
    invariant every done in all[..at] {
      if done.value is :watching(_) | :resting(_) {
        any stop in stops { stop.span == done.span }
      }
    }

    prove is_stint(day, guard, stint)
    place = match stint.value {
      :watching(tower) => day.plan.site_name(:tower(tower))
      :resting(_) => "Rest"
      else => continue
    }

    is_rest = stint.value is :resting(_)
    is_last = not stops_again(day, guard, stint.span.end)
    warned = own.filter(finding => {
      if finding.flaw == :held_over { return is_last }
      stint.span.has(finding.span.start)
        or (is_rest and finding.flaw == :no_break and finding.span.start == stint.span.end)
    })

    stops.push(Stop {
      span: stint.span,
      place,
      is_rest,
      ending: ending(day, guard, stint.span.end),
      warnings: warned.map(warning),
    })
  }

  stops
}

fn stops_again(day: Day, guard: Int, minute: Int) -> Bool {
  require 0 <= guard < day.plan.guards.size and day.plan.hours.start < minute <= day.plan.hours.end
  claim result != has_no_stop_from(day, guard, minute)

  day.frames[minute - day.plan.hours.start..].any(
    posts => posts[guard] is :watching(_) | :resting(_)
  )
}

// How the guard's turn or rest ends, if `minute` is the first one after it.
fn ending(day: Day, guard: Int, minute: Int) -> Text {
  require 0 <= guard < day.plan.guards.size and day.plan.hours.start < minute <= day.plan.hours.end
  claim owns_up(day, guard, minute, result)
  claim if day.trial.pull is none and ends_a_stop(day, guard, minute) { result != "Called away" }

  if minute == day.plan.hours.end { return "Until closing" }
  person = day.plan.guards[guard]
  match (day.posts_at(minute - 1)[guard], day.posts_at(minute)[guard]) {
    (:watching(tower), :walking(walk)) =>
      "Wait for {sitter(day, tower, minute)}, walk {onward(day.plan, walk, minute)}"
    (_, :walking(walk)) => "Then walk {onward(day.plan, walk, minute)}"
    (:watching(tower), _) if not day.trial.pulls(person, minute) =>
      "Wait for {sitter(day, tower, minute)}, then go home"
    _ if minute == day.plan.hours_of(person).end => "Until your shift ends"
    else => "Called away"
  }
}

// How long and where to, for a walk that begins in this minute.
fn onward(plan: Plan, walk: Walk, minute: Int) -> Text {
  timed = "{walk.arrives - minute} min to {plan.site_name(walk.to)}"
  if plan.timed_walk(walk.from, walk.to) is none { "about {timed} (not timed)" } else { timed }
}

fn sitter(day: Day, tower: Id, minute: Int) -> Text {
  at = day.posts_at(minute).find(:watching(tower)) else panic("a guard left with no relief")
  day.plan.guards[at].name
}

fn warning(finding: Finding) -> Text {
  match finding.flaw {
    :alone => "Alone {finding.span.label()}"
    :unqualified => "Not qualified for this tower"
    :overlong => "Overlong turn"
    :short_break => "Short break"
    :no_break => "No break {finding.span.label()}"
    :held_over => "Held over {finding.span.label()}"
    :unwatched => finding.text
  }
}

// A line of the card of unwatched water.
pub data Gap { stretch: Text, span: Span }

pub fn gaps_of(day: Day, found: [Finding]) -> List<Gap> {
  spec spells = found.filter(it => it.flaw == :unwatched)
  claim result.size == spells.size and every at, gap in result {
    gap.span == spells[at].span
      and any it in day.plan.stretches { it.id == spells[at].subject and it.name == gap.stretch }
  }

  found.filter(finding => finding.flaw == :unwatched).map(finding => {
    stretch = day.plan.stretches.first_where(it => it.id == finding.subject)
      else panic("the stretch isn't in the plan")
    Gap { stretch: stretch.name, span: finding.span }
  })
}

// The harm: a guard goes out unwarned. Each of their findings is on their card.
pub proof fn cards_warn_of_everything(day: Day, found: [Finding], card: Card, finding: Finding) {
  require day.plan.has_distinct_ids()
    and lists_the_flaws(day, found)
    and is_true_card(day, found, card)
  require found.has(finding) and finding.subject == card.guard.id
  claim any at, guard in day.plan.guards {
    guard == card.guard and any stop in card.stops {
      belongs_on(day, at, stop, finding) and not stop.warnings.is_empty()
    }
  }

  prove every at, guard in day.plan.guards {
    if guard == card.guard and are_stops_of(day, at, found, card.stops) {
      any stop in card.stops {
        belongs_on(day, at, stop, finding) and not stop.warnings.is_empty()
      }
    }
  } by {
    if finding.flaw == :held_over {
      starts_on_shift(day, found, finding, at)
      has_stopped(day, at, finding.span.start - day.plan.hours.start)
      has_last_stop(day, found, card.stops, at)
    } else {
      has_its_stop(day, found, card.stops, finding, at)
    }

    prove every stop in card.stops {
      if belongs_on(day, at, stop, finding) { not stop.warnings.is_empty() }
    } by {
      prove found
        .filter(it => it.subject == guard.id)
        .filter(it => belongs_on(day, at, stop, it))
        .has(finding)
    }
  }
}

// The harm: a card sends its guard home at the wrong time. With nobody pulled, they're there in the
// minute before it says, and never after.
pub proof fn guards_go_when_cards_say(day: Day, guard: Int, minute: Int) {
  require 0 <= guard < day.plan.guards.size and day.plan.works_today(day.plan.guards[guard])
  require day.trial.pull is none and is_home_time(day, guard, minute)

  spec gone = minute - day.plan.hours.start
  claim 0 < gone < day.frames.size and day.frames[gone - 1][guard] != :off_shift
  claim every at in gone..day.frames.size { day.frames[at][guard] == :off_shift }
}
