// Everything that's wrong with a day, in words.
import ./clock { Span, length_label }
import ./day { Day }
import ./limits { lacks, is_overlong_turn, is_short_break, is_unqualified_turn }
import ./limits { overlong_turns, short_breaks, unqualified_turns }
import ./plan { Id, Stretch, Tower, ids_differ }
import ./water { is_lone_spell, is_unwatched_spell, times_alone, unwatched }

part proofs/findings

pub table Flaw | heading: Str {
  unwatched    | "Unwatched water"
  unqualified  | "Unqualified turns"
  alone        | "Rookie alone"
  overlong     | "Overlong turns"
  short_break  | "Short breaks"
}

// `subject` is the stretch that's unwatched, or else the guard.
pub data Finding { flaw: Flaw, subject: Id, span: Span, text: Text }

// Whether the subject has this flaw for just this span, and for no minute next to it.
pub spec fn is_flaw(day: Day, flaw: Flaw, subject: Id, span: Span) -> Bool {
  if flaw == :unwatched {
    (any it in day.plan.stretches { it.id == subject }) and is_unwatched_spell(day, subject, span)
  } else {
    any at, it in day.plan.guards { it.id == subject and is_guard_flaw(day, at, flaw, span) }
  }
}

spec fn is_guard_flaw(day: Day, guard: Int, flaw: Flaw, span: Span) -> Bool {
  opaque

  require 0 <= guard < day.plan.guards.size

  match flaw {
    :unwatched => false
    :unqualified => is_unqualified_turn(day, guard, span)
    :alone => is_lone_spell(day, guard, span)
    :overlong => is_overlong_turn(day, guard, span)
    :short_break => is_short_break(day, guard, span)
  }
}

spec fn reports(found: [Finding], flaw: Flaw, subject: Id, span: Span) -> Bool {
  any it in found {
    it.flaw == flaw and it.subject == subject and it.span == span
  }
}

// Every flaw of the day is listed, and nothing else is.
pub spec fn lists_the_flaws(day: Day, found: [Finding]) -> Bool {
  every flaw: Flaw {
    every subject: Id {
      every span: Span {
        reports(found, flaw, subject, span) == is_flaw(day, flaw, subject, span)
      }
    }
  }
}

spec fn has_no_repeats(found: [Finding]) -> Bool {
  found.all_distinct(it => (it.flaw, it.subject, it.span))
}

pub fn findings_of(day: Day) -> List<Finding> {
  claim lists_the_flaws(day, result)
  claim if day.plan.has_distinct_ids() { has_no_repeats(result) }
  claim every i in 1..result.size { result[i - 1].span.start <= result[i].span.start }

  proof if day.plan.has_distinct_ids() { ids_differ(day.plan) }
  var found = List<Finding>()
  for at, stretch in day.plan.stretches {
    invariant lists_stretches(day, found, at)

    found.append(stretch_findings(day, stretch))
  }

  spec water = found
  for guard in 0..day.plan.guards.size {
    invariant adds_guards(day, water, found, guard)

    found.append(guard_findings(day, guard))
  }

  found.sorted_by(finding => finding.span.start)
}

fn stretch_findings(day: Day, stretch: Stretch) -> List<Finding> {
  claim every it in result {
    it.flaw == :unwatched
      and it.subject == stretch.id
      and is_unwatched_spell(day, stretch.id, it.span)
  }

  claim every span: Span {
    if is_unwatched_spell(day, stretch.id, span) { reports(result, :unwatched, stretch.id, span) }
  }

  claim has_no_repeats(result)

  unwatched(day, stretch.id).map(span => {
    text = "{stretch.name} is unwatched for {length_label(span.minutes())}"
    Finding { flaw: :unwatched, subject: stretch.id, span, text }
  })
}

fn guard_findings(day: Day, at: Int) -> List<Finding> {
  require 0 <= at < day.plan.guards.size
  claim lists_guard(day, result, at, Flaw.all.size)

  guard = day.plan.guards[at]
  var found = List<Finding>()
  for index, flaw in Flaw.all {
    invariant lists_guard(day, found, at, index)

    found.append(spans_of(day, at, flaw).map(span => {
      Finding { flaw, subject: guard.id, span, text: "{guard.name} {wording(day, at, flaw, span)}" }
    }))
  }

  found
}

fn spans_of(day: Day, guard: Int, flaw: Flaw) -> List<Span> {
  require 0 <= guard < day.plan.guards.size
  claim every span: Span { result.has(span) == is_guard_flaw(day, guard, flaw, span) }
  claim result.all_distinct(span => span)

  match flaw {
    :unwatched => []
    :unqualified => unqualified_turns(day, guard).map(turn => turn.span)
    :alone => times_alone(day, guard)
    :overlong => overlong_turns(day, guard).map(turn => turn.span)
    :short_break => short_breaks(day, guard)
  }
}

// What a finding says after the guard's name.
fn wording(day: Day, guard: Int, flaw: Flaw, span: Span) -> Text {
  length = length_label(span.minutes())
  match flaw {
    :unwatched => panic("only water is unwatched")
    :unqualified => {
      tower = chair(day, guard, span.start)
      "reaches {tower.name} without {lacks(day.plan.guards[guard], tower).join(" and ")}"
    }
    :alone => "is alone at {chair(day, guard, span.start).name} for {length}"
    :overlong => "sits at {chair(day, guard, span.start).name} for {length}"
    :short_break => "gets a break of only {length}"
  }
}

fn chair(day: Day, guard: Int, minute: Int) -> read Tower {
  post = day.posts_at(minute)[guard]
  day.plan.towers.first_where(tower => post == :watching(tower.id))
    else panic("the guard isn't in a chair")
}

// The figure that sums up a flaw. Water and rookies are counted in minutes on the clock, so two
// stretches that are unwatched together count once.
pub fn score(found: [Finding], flaw: Flaw) -> Int {
  spans = found.filter(finding => finding.flaw == flaw).map(finding => finding.span)
  if not flaw.is_timed() { return spans.size }

  var minutes = Set<Int>()
  for span in spans {
    for minute in span.start..span.end { minutes.add(minute) }
  }

  minutes.size
}

pub fn Flaw.is_timed(self) -> Bool { self is :unwatched | :alone }
