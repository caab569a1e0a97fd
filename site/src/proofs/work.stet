// Why one pass over a guard's minutes finds exactly their spells of work.
part of work

// The guard has been resting for just `count` minutes when the minute `until` begins.
spec fn has_rested_for(day: Day, guard: Int, until: Int, count: Int) -> Bool {
  require 0 <= guard < day.plan.guards.size

  0 <= count <= until <= day.frames.size
    and (every at in until - count..until { day.frames[at][guard] is :resting(_) })
    and (count == until or day.frames[until - count - 1][guard] is not :resting(_))
}

// These are the spells of the first `until` minutes, though the last may go on.
spec fn has_spells_until(day: Day, guard: Int, spells: [Span], until: Int) -> Bool {
  require 0 <= guard < day.plan.guards.size

  opens = day.plan.hours.start
  (every span in spells {
    opens <= span.start < span.end <= opens + until
      and is_working(day, guard, span.start - opens)
      and is_working(day, guard, span.end - opens - 1)
      and not has_proper_rest(day, guard, span.start - opens, span.end - opens)
  })
    and (every j in 0..spells.size {
      every i in 0..j {
        has_proper_rest(day, guard, spells[i].end - opens, spells[j].start - opens)
      }
    })
    and every at in 0..until {
      if is_working(day, guard, at) {
        any span in spells { span.start <= opens + at < span.end }
      }
    }
}

proof fn spells_are_all_found(day: Day, guard: Int, spells: [Span], span: Span) {
  require 0 <= guard < day.plan.guards.size
  require has_spells_until(day, guard, spells, day.frames.size)
  claim spells.has(span) == is_work_spell(day, guard, span)
}

// The spell that has this minute of work. There always is one.
pub spec fn spell_around(day: Day, guard: Int, at: Int) -> Span {
  opaque

  require 0 <= guard < day.plan.guards.size and is_working(day, guard, at)
  claim is_work_spell(day, guard, result) and result.has(day.plan.hours.start + at)

  work_spells(day, guard).first_where(span => span.has(day.plan.hours.start + at))
    else day.plan.hours
}
