// Everything that's wrong with a day, in words.
import ./clock { Span, length_label, minutes_in_a_day }
import ./day { Day }
import ./limits {
  held_over, is_held_over, is_overlong_turn, is_short_break, is_spell_without_break,
  is_unqualified_turn, lacks, overlong_turns, short_breaks, spells_without_break, unqualified_turns,
}
import ./plan { Id, Stretch, Tower }
import ./runs { span_around }
import ./water { is_lone_spell, is_unwatched_spell, is_watched, times_alone, unwatched }
import ./work { has_proper_rest, is_working, spell_around }

part proofs/findings

pub table Flaw | heading: Str {
  unwatched    | "Unwatched water"
  unqualified  | "Unqualified turns"
  alone        | "Rookie alone"
  overlong     | "Overlong turns"
  short_break  | "Short breaks"
  no_break     | "No break"
  held_over    | "Held over"
}

// `subject` is the stretch that's unwatched, or else the guard.
pub data Finding { flaw: Flaw, subject: Id, span: Span, text: Text }

// Whether the subject has this flaw for just this span, and for no minute next to it.
pub spec fn is_flaw(day: Day, flaw: Flaw, subject: Id, span: Span) -> Bool {
  if flaw == :unwatched {
    (any it in day.plan.stretches { it.id == subject }) and is_unwatched_spell(day, subject, span)
  } else {
    any at, it in day.plan.guards { it.id == subject and is_guard_flaw(day, at, flaw, span) }
  }
}

pub spec fn is_guard_flaw(day: Day, guard: Int, flaw: Flaw, span: Span) -> Bool {
  opaque

  require 0 <= guard < day.plan.guards.size

  match flaw {
    :unwatched => false
    :unqualified => is_unqualified_turn(day, guard, span)
    :alone => is_lone_spell(day, guard, span)
    :overlong => is_overlong_turn(day, guard, span)
    :short_break => is_short_break(day, guard, span)
    :no_break => is_spell_without_break(day, guard, span)
    :held_over => is_held_over(day, guard, span)
  }
}

spec fn reports(found: [Finding], flaw: Flaw, subject: Id, span: Span) -> Bool {
  any it in found {
    it.flaw == flaw and it.subject == subject and it.span == span
  }
}

// Every flaw of the day is listed, and nothing else is.
pub spec fn lists_the_flaws(day: Day, found: [Finding]) -> Bool {
  every flaw: Flaw {
    every subject: Id {
      every span: Span {
        reports(found, flaw, subject, span) == is_flaw(day, flaw, subject, span)
      }
    }
  }
}

spec fn has_no_repeats(found: [Finding]) -> Bool {
  found.all_distinct(it => (it.flaw, it.subject, it.span))
}

pub fn findings_of(day: Day) -> List<Finding> {
  claim lists_the_flaws(day, result)
  claim if day.plan.has_distinct_ids() { has_no_repeats(result) }
  claim every i in 1..result.size { result[i - 1].span.start <= result[i].span.start }

  var found = List<Finding>()
  for at, stretch in day.plan.stretches {
    invariant lists_stretches(day, found, at)

    found.append(stretch_findings(day, stretch))
  }

  spec water = found
  for guard in 0..day.plan.guards.size {
    invariant adds_guards(day, water, found, guard)

    found.append(guard_findings(day, guard))
  }

  found.sorted_by(finding => finding.span.start)
}

// So what `score` asks of the findings always holds.
pub proof fn flaws_are_within_hours(day: Day, found: [Finding], finding: Finding) {
  require lists_the_flaws(day, found) and found.has(finding)
  claim day.plan.hours.start <= finding.span.start < finding.span.end <= day.plan.hours.end

  prove is_flaw(day, finding.flaw, finding.subject, finding.span)
}

spec fn is_covered(found: [Finding], flaw: Flaw, subject: Id, minute: Int) -> Bool {
  any it in found {
    it.flaw == flaw and it.subject == subject and it.span.start <= minute < it.span.end
  }
}

// The harms, a minute at a time. Water that nobody can see from a chair never goes unreported.
pub proof fn blind_minutes_are_listed(day: Day, found: [Finding], stretch: Stretch, at: Int) {
  require lists_the_flaws(day, found)
    and day.plan.stretches.has(stretch)
    and 0 <= at < day.frames.size
  require every tower in day.plan.towers {
    not (tower.sees.has(stretch.id) and day.frames[at].has(:watching(tower.id)))
  }

  claim is_covered(found, :unwatched, stretch.id, day.plan.hours.start + at)

  spec flags = day.frames.map(posts => not is_watched(day.plan, posts, stretch.id))
  prove is_flaw(day, :unwatched, stretch.id, span_around(flags, day.plan.hours.start, at))
}

// Nor does a guard's sitting in any tower without something that it needs.
pub proof fn unqualified_minutes_are_listed(
  day: Day,
  found: [Finding],
  guard: Int,
  tower: Tower,
  at: Int,
) {
  require lists_the_flaws(day, found) and day.plan.towers.has(tower)
  require 0 <= guard < day.plan.guards.size and 0 <= at < day.frames.size
  require day.frames[at][guard] == :watching(tower.id)
  require any need in tower.needs { not day.plan.guards[guard].qualifications.has(need) }
  claim is_covered(found, :unqualified, day.plan.guards[guard].id, day.plan.hours.start + at)

  spec turn = span_around(day.frames.map(posts => posts[guard]), day.plan.hours.start, at)
  prove is_flaw(day, :unqualified, day.plan.guards[guard].id, turn)
}

// Nor does a minute in the chair past the limit.
pub proof fn overlong_minutes_are_listed(
  day: Day,
  found: [Finding],
  guard: Int,
  tower: Id,
  at: Int,
) {
  require lists_the_flaws(day, found)
  require 0 <= guard < day.plan.guards.size and day.plan.longest_turn <= at < day.frames.size
  require every earlier in at - day.plan.longest_turn..=at {
    day.frames[earlier][guard] == :watching(tower)
  }

  claim is_covered(found, :overlong, day.plan.guards[guard].id, day.plan.hours.start + at)

  spec turn = span_around(day.frames.map(posts => posts[guard]), day.plan.hours.start, at)
  prove is_flaw(day, :overlong, day.plan.guards[guard].id, turn)
}

// Nor does any work that goes on past the limit with no proper rest. One finding covers all of it.
pub proof fn long_work_is_listed(day: Day, found: [Finding], guard: Int, first: Int, last: Int) {
  require lists_the_flaws(day, found) and 0 <= guard < day.plan.guards.size
  require is_working(day, guard, first) and is_working(day, guard, last)
  require last - first >= day.plan.longest_without_break
  require not has_proper_rest(day, guard, first, last)
  claim any it in found {
    it.flaw == :no_break
      and it.subject == day.plan.guards[guard].id
      and it.span.start <= day.plan.hours.start + first
      and day.plan.hours.start + last < it.span.end
  }

  spec spell = spell_around(day, guard, first)
  prove is_flaw(day, :no_break, day.plan.guards[guard].id, spell)
}

// Nor does a minute that a guard is still there, past the end that was entered for them.
pub proof fn late_minutes_are_listed(day: Day, found: [Finding], guard: Int, at: Int) {
  require lists_the_flaws(day, found)
  require 0 <= guard < day.plan.guards.size and 0 <= at < day.frames.size
  require day.plan.guards[guard].hours.end is some(end) and day.plan.hours.start + at >= end
  require day.frames[at][guard] != :off_shift
  claim is_covered(found, :held_over, day.plan.guards[guard].id, day.plan.hours.start + at)

  if held_over(day, guard) is some(span) {
    prove is_flaw(day, :held_over, day.plan.guards[guard].id, span)
  }
}

fn stretch_findings(day: Day, stretch: Stretch) -> List<Finding> {
  claim every it in result {
    it.flaw == :unwatched
      and it.subject == stretch.id
      and is_unwatched_spell(day, stretch.id, it.span)
  }

  claim every span: Span {
    if is_unwatched_spell(day, stretch.id, span) { reports(result, :unwatched, stretch.id, span) }
  }

  claim has_no_repeats(result)

  unwatched(day, stretch.id).map(span => {
    text = "{stretch.name} is unwatched for {length_label(span.minutes())}"
    Finding { flaw: :unwatched, subject: stretch.id, span, text }
  })
}

fn guard_findings(day: Day, at: Int) -> List<Finding> {
  require 0 <= at < day.plan.guards.size
  claim lists_guard(day, result, at, Flaw.all.size)

  guard = day.plan.guards[at]
  var found = List<Finding>()
  for index, flaw in Flaw.all {
    invariant lists_guard(day, found, at, index)

    found.append(spans_of(day, at, flaw).map(span => {
      Finding { flaw, subject: guard.id, span, text: "{guard.name} {wording(day, at, flaw, span)}" }
    }))
  }

  found
}

fn spans_of(day: Day, guard: Int, flaw: Flaw) -> List<Span> {
  require 0 <= guard < day.plan.guards.size
  claim every span: Span { result.has(span) == is_guard_flaw(day, guard, flaw, span) }
  claim result.all_distinct(span => span)

  match flaw {
    :unwatched => []
    :unqualified => unqualified_turns(day, guard)
    :alone => times_alone(day, guard)
    :overlong => overlong_turns(day, guard)
    :short_break => short_breaks(day, guard)
    :no_break => spells_without_break(day, guard)
    :held_over => if held_over(day, guard) is some(span) { [span] } else { [] }
  }
}

// What a finding says after the guard's name.
fn wording(day: Day, guard: Int, flaw: Flaw, span: Span) -> Text {
  length = length_label(span.minutes())
  match flaw {
    :unwatched => panic("only water is unwatched")
    :unqualified => {
      tower = chair(day, guard, span.start)
      "reaches {tower.name} without {lacks(day.plan.guards[guard], tower).join(" and ")}"
    }
    :alone => "is alone at {chair(day, guard, span.start).name} for {length}"
    :overlong => "sits at {chair(day, guard, span.start).name} for {length}"
    :short_break => "gets a break of only {length}"
    :no_break => "goes {length} without a proper break"
    :held_over => "is held over for {length}"
  }
}

fn chair(day: Day, guard: Int, minute: Int) -> read Tower {
  post = day.posts_at(minute)[guard]
  day.plan.towers.first_where(tower => post == :watching(tower.id))
    else panic("the guard isn't in a chair")
}

// The figure that sums up a flaw. Water and rookies are counted in minutes on the clock, so two
// stretches that are unwatched together count once.
pub fn score(found: [Finding], flaw: Flaw) -> Int {
  claim if flaw is :unqualified | :overlong | :short_break | :no_break | :held_over {
    result == found.count(it => it.flaw == flaw)
  }

  claim if flaw is :unwatched | :alone and every it in found { is_on_the_clock(it.span) } {
    result == range_list(0, minutes_in_a_day)
      .count(minute => found.any(it => it.flaw == flaw and it.span.has(minute)))
  }

  spans = found.filter(finding => finding.flaw == flaw).map(finding => finding.span)
  if flaw.is_scored_in_minutes() { minutes_in(spans) } else { spans.size }
}

spec fn is_on_the_clock(span: Span) -> Bool { 0 <= span.start and span.end <= minutes_in_a_day }

fn minutes_in(spans: [Span]) -> Int {
  spec clock = range_list(0, minutes_in_a_day)
  spec fits = every span in spans { is_on_the_clock(span) }
  claim if fits {
    result == clock.count(minute => spans.any(span => span.has(minute)))
  }

  var minutes = Set<Int>()
  for at, span in spans {
    invariant every minute: Int {
      minutes.has(minute) == any done in spans[..at] { done.has(minute) }
    }

    invariant if fits { minutes.size == clock.count(it => minutes.has(it)) }

    for minute in span.start..span.end {
      invariant every other: Int {
        minutes.has(other)
          == (span.start <= other < minute or any done in spans[..at] { done.has(other) })
      }

      invariant if fits { minutes.size == clock.count(it => minutes.has(it)) }

      spec before = minutes
      minutes.add(minute)
      proof if fits {
        count_differs_at(clock, minute, it => before.has(it), it => minutes.has(it))
      }
    }
  }

  minutes.size
}

pub fn Flaw.is_scored_in_minutes(self) -> Bool { self is :unwatched | :alone }
