// Holds each guard's day to the plan's limits, to their own hours, and to what its towers require.
import ./clock { Span }
import ./day { Day }
import ./plan { Guard, Id, Tower }
import ./shifts { Stint, breaks, is_break, is_stint, leaves_at, posts_of, stints }
import ./work { is_work_spell, is_working, work_spells }

// The span is the whole of one turn in the tower's chair.
pub spec fn is_turn(day: Day, guard: Int, tower: Id, span: Span) -> Bool {
  require 0 <= guard < day.plan.guards.size

  is_stint(day, guard, Stint { span, value: :watching(tower) })
}

pub spec fn is_overlong_turn(day: Day, guard: Int, span: Span) -> Bool {
  require 0 <= guard < day.plan.guards.size

  span.end - span.start > day.plan.longest_turn
    and any tower: Id { is_turn(day, guard, tower, span) }
}

pub fn overlong_turns(day: Day, guard: Int) -> List<Span> {
  require 0 <= guard < day.plan.guards.size
  claim every span: Span { result.has(span) == is_overlong_turn(day, guard, span) }
  claim result.all_distinct(span => span)

  turns = stints(day, guard).filter(stint => {
    stint.value is :watching(_) and stint.span.minutes() > day.plan.longest_turn
  })

  prove every span: Span {
    is_overlong_turn(day, guard, span) == any turn in turns { turn.span == span }
  }

  turns.map(turn => turn.span)
}

pub spec fn is_short_break(day: Day, guard: Int, span: Span) -> Bool {
  require 0 <= guard < day.plan.guards.size

  is_break(day, guard, span) and span.end - span.start < day.plan.shortest_break
}

pub fn short_breaks(day: Day, guard: Int) -> List<Span> {
  require 0 <= guard < day.plan.guards.size
  claim every span: Span { result.has(span) == is_short_break(day, guard, span) }
  claim result.all_distinct(span => span)

  breaks(day, guard).filter(span => span.minutes() < day.plan.shortest_break)
}

pub spec fn is_spell_without_break(day: Day, guard: Int, span: Span) -> Bool {
  require 0 <= guard < day.plan.guards.size

  is_work_spell(day, guard, span) and span.end - span.start > day.plan.longest_without_break
}

pub fn spells_without_break(day: Day, guard: Int) -> List<Span> {
  require 0 <= guard < day.plan.guards.size
  claim every span: Span { result.has(span) == is_spell_without_break(day, guard, span) }
  claim result.all_distinct(span => span)

  work_spells(day, guard).filter(span => span.minutes() > day.plan.longest_without_break)
}

// The span begins at the guard's end, and they work all through it and never after.
pub spec fn is_held_over(day: Day, guard: Int, span: Span) -> Bool {
  require 0 <= guard < day.plan.guards.size

  (from, to) = (span.start - day.plan.hours.start, span.end - day.plan.hours.start)
  span.start == day.plan.hours_of(day.plan.guards[guard]).end
    and 0 <= from < to <= day.frames.size
    and every at in from..day.frames.size { is_working(day, guard, at) == (at < to) }
}

pub fn held_over(day: Day, guard: Int) -> Span? {
  require 0 <= guard < day.plan.guards.size
  claim every span: Span { (result == span) == is_held_over(day, guard, span) }
  claim every at, posts in day.frames {
    minute = day.plan.hours.start + at
    if minute >= day.plan.hours_of(day.plan.guards[guard]).end and posts[guard] != :off_shift {
      result is some(span) and span.start <= minute < span.end
    }
  }

  (start, end) = (day.plan.hours_of(day.plan.guards[guard]).end, leaves_at(day, guard))
  if start < end { Span { start, end } } else { none }
}

pub fn lacks(guard: Guard, tower: Tower) -> List<Text> {
  claim every need in tower.needs { result.has(need) != guard.qualifications.has(need) }
  claim every need in result { tower.needs.has(need) }

  tower.needs.filter(need => not guard.qualifications.has(need))
}

// The towers that the guard sits in at any time of the day, without all that they require.
pub fn towers_beyond(day: Day, guard: Int) -> List<Tower> {
  require 0 <= guard < day.plan.guards.size
  claim every tower in day.plan.towers {
    is_reached = any posts in day.frames { posts[guard] == :watching(tower.id) }
    is_qualified = every need in tower.needs { day.plan.guards[guard].qualifications.has(need) }
    result.has(tower) == (is_reached and not is_qualified)
  }

  claim every tower in result { day.plan.towers.has(tower) }

  posts = posts_of(day, guard)
  day.plan.towers.filter(tower => {
    posts.has(:watching(tower.id)) and not lacks(day.plan.guards[guard], tower).is_empty()
  })
}

pub spec fn is_unqualified_turn(day: Day, guard: Int, span: Span) -> Bool {
  require 0 <= guard < day.plan.guards.size

  any tower in day.plan.towers {
    is_turn(day, guard, tower.id, span)
      and any need in tower.needs { not day.plan.guards[guard].qualifications.has(need) }
  }
}

pub fn unqualified_turns(day: Day, guard: Int) -> List<Span> {
  require 0 <= guard < day.plan.guards.size
  claim every span: Span { result.has(span) == is_unqualified_turn(day, guard, span) }
  claim result.all_distinct(span => span)

  turns_in(day, guard, towers_beyond(day, guard))
}

fn turns_in(day: Day, guard: Int, towers: [Tower]) -> List<Span> {
  require 0 <= guard < day.plan.guards.size
  claim every span in result {
    any tower in towers { is_turn(day, guard, tower.id, span) }
  }

  claim every tower in towers {
    every span: Span {
      if is_turn(day, guard, tower.id, span) { result.has(span) }
    }
  }

  claim result.all_distinct(span => span)

  if towers.is_empty() { return [] }
  turns =
    stints(day, guard).filter(stint => towers.any(tower => stint.value == :watching(tower.id)))
  prove every turn in turns {
    any tower in towers { is_turn(day, guard, tower.id, turn.span) }
  }

  prove every tower in towers {
    every span: Span {
      if is_turn(day, guard, tower.id, span) {
        turns.has(Stint { span, value: :watching(tower.id) })
      }
    }
  }

  turns.map(turn => turn.span)
}
