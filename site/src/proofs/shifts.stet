// Why looking at three stints in a row finds exactly the breaks, and what a pull can take.
part of shifts

spec fn is_between_walks(all: [Stint], at: Int) -> Bool {
  0 < at < all.size - 1
    and all[at - 1].value is :walking(_)
    and all[at].value is :resting(_)
    and all[at + 1].value is :walking(_)
}

// A guard who goes on resting doesn't begin a new rest.
proof fn rest_is_unbroken(day: Day, guard: Int, from: Int, to: Int) {
  require 0 <= guard < day.plan.guards.size and 0 <= from < to <= day.frames.size
  require every at in from..to { day.frames[at][guard] is :resting(_) }
  claim every at in from..to { day.frames[at][guard] == day.frames[from][guard] }

  if to > from + 1 { rest_is_unbroken(day, guard, from, to - 1) }
}

proof fn breaks_are_stints(day: Day, guard: Int, all: [Stint], span: Span) {
  require 0 <= guard < day.plan.guards.size
  require every stint: Stint { all.has(stint) == is_stint(day, guard, stint) }
  require every i in 1..all.size { all[i - 1].span.end == all[i].span.start }
  require all.size > 0
    and all[0].span.start == day.plan.hours.start
    and all[all.size - 1].span.end == day.plan.hours.end
  claim is_break(day, guard, span)
    == any at in 1..all.size - 1 { is_between_walks(all, at) and all[at].span == span }

  spec (from, to) = (span.start - day.plan.hours.start, span.end - day.plan.hours.start)
  prove every stint in all { is_stint(day, guard, stint) }
  prove every at in 1..all.size - 1 {
    if is_between_walks(all, at) and all[at].span == span { is_break(day, guard, span) }
  }

  if is_break(day, guard, span) {
    rest_is_unbroken(day, guard, from, to)
    spec rest = Run { span, value: day.frames[from][guard] }
    prove is_stint(day, guard, rest)
    if all.find(rest) is some(at) {
      prove is_stint(day, guard, all[at - 1]) and is_stint(day, guard, all[at + 1])
    }
  }
}

// With nobody pulled, a guard who works today is there from their start until they leave.
proof fn shift_is_unbroken(day: Day, guard: Int) {
  require 0 <= guard < day.plan.guards.size and day.trial.pull is none

  spec person = day.plan.guards[guard]

  claim every at, posts in day.frames {
    (posts[guard] != :off_shift)
      == (day.plan.works_today(person)
        and day.plan.hours_of(person).start <= day.plan.hours.start + at < leaves_at(day, guard))
  }
}
