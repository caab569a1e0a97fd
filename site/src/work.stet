// How long a guard goes between proper rests. The specs count minutes from opening.
import ./clock { Span }
import ./day { Day }

part proofs/work

pub spec fn is_working(day: Day, guard: Int, at: Int) -> Bool {
  require 0 <= guard < day.plan.guards.size

  0 <= at < day.frames.size and day.frames[at][guard] is :watching(_) | :walking(_)
}

// The guard rests in each of the shortest break's minutes, beginning with this one.
spec fn rests_properly(day: Day, guard: Int, from: Int) -> Bool {
  require 0 <= guard < day.plan.guards.size

  to = from + day.plan.shortest_break
  0 <= from
    and to <= day.frames.size
    and every at in from..to { day.frames[at][guard] is :resting(_) }
}

pub spec fn has_proper_rest(day: Day, guard: Int, from: Int, to: Int) -> Bool {
  require 0 <= guard < day.plan.guards.size

  any at in from..=to - day.plan.shortest_break { rests_properly(day, guard, at) }
}

// It begins and ends with work, has no proper rest in it, and has one between it and all other
// work.
pub spec fn is_work_spell(day: Day, guard: Int, span: Span) -> Bool {
  require 0 <= guard < day.plan.guards.size

  (from, to) = (span.start - day.plan.hours.start, span.end - day.plan.hours.start)
  from < to
    and is_working(day, guard, from)
    and is_working(day, guard, to - 1)
    and not has_proper_rest(day, guard, from, to)
    and (every at in 0..from {
      if is_working(day, guard, at) { has_proper_rest(day, guard, at, from) }
    })
    and every at in to..day.frames.size {
      if is_working(day, guard, at) { has_proper_rest(day, guard, to, at) }
    }
}

pub fn work_spells(day: Day, guard: Int) -> List<Span> {
  require 0 <= guard < day.plan.guards.size
  claim every span: Span { result.has(span) == is_work_spell(day, guard, span) }
  claim result.all_distinct(span => span)
  claim every at in 0..day.frames.size {
    if is_working(day, guard, at) {
      any span in result { span.has(day.plan.hours.start + at) }
    }
  }

  var spells = List<Span>(), resting_for = 0, is_rested = true
  for at, posts in day.frames {
    invariant has_rested_for(day, guard, at, resting_for)
    invariant has_spells_until(day, guard, spells, at)
    invariant is_rested == match spells.last() {
      some(last) => has_proper_rest(day, guard, last.end - day.plan.hours.start, at)
      none => true
    }

    resting_for = if posts[guard] is :resting(_) { resting_for + 1 } else { 0 }
    if resting_for >= day.plan.shortest_break { is_rested = true }
    if posts[guard] is :resting(_) | :off_shift { continue }

    minute = day.plan.hours.start + at
    if is_rested {
      spells.push(Span { start: minute, end: minute + 1 })
    } else {
      spells[spells.size - 1].end = minute + 1
    }

    is_rested = false
  }

  prove every span: Span { spells.has(span) == is_work_spell(day, guard, span) } by {
    spells_are_all_found(day, guard, spells, span)
  }

  spells
}
