// One guard's day. A guard is known here by their position in the plan's list.
import ./clock { Span }
import ./day { Day }
import ./duty { is_on_shift }
import ./plan { Guard }
import ./post { Post }
import ./relief { is_taken_over }
import ./runs { Run, is_run, runs }
import ./trial { Trial }

part proofs/shifts

// An unbroken time at one post.
pub type Stint = Run<Post>

pub fn posts_of(day: Day, guard: Int) -> List<Post> {
  require 0 <= guard < day.plan.guards.size

  day.frames.map(posts => posts[guard])
}

pub spec fn is_stint(day: Day, guard: Int, stint: Stint) -> Bool {
  require 0 <= guard < day.plan.guards.size

  is_run(day.frames.map(posts => posts[guard]), day.plan.hours.start, stint)
}

pub fn stints(day: Day, guard: Int) -> List<Stint> {
  require 0 <= guard < day.plan.guards.size
  claim every stint: Stint { result.has(stint) == is_stint(day, guard, stint) }
  claim every at in 0..day.frames.size {
    any stint in result { stint.span.has(day.plan.hours.start + at) }
  }

  claim every i in 1..result.size { result[i - 1].span.end == result[i].span.start }
  claim result.size > 0
    and result[0].span.start == day.plan.hours.start
    and result[result.size - 1].span.end == day.plan.hours.end
  claim result.all_distinct(stint => stint.span)

  runs(posts_of(day, guard), day.plan.hours.start)
}

// A rest between two walks. Those at either end of a shift are only waiting.
pub spec fn is_break(day: Day, guard: Int, span: Span) -> Bool {
  require 0 <= guard < day.plan.guards.size

  (from, to) = (span.start - day.plan.hours.start, span.end - day.plan.hours.start)
  0 < from < to < day.frames.size
    and day.frames[from - 1][guard] is :walking(_)
    and day.frames[to][guard] is :walking(_)
    and every at in from..to { day.frames[at][guard] is :resting(_) }
}

pub fn breaks(day: Day, guard: Int) -> List<Span> {
  require 0 <= guard < day.plan.guards.size
  claim every span: Span { result.has(span) == is_break(day, guard, span) }
  claim result.all_distinct(span => span)

  all = stints(day, guard)
  var found = List<Span>()
  for at in 1..all.size - 1 {
    invariant every span in found {
      any i in 1..at { is_between_walks(all, i) and all[i].span == span }
    }

    invariant every i in 1..at {
      if is_between_walks(all, i) { found.has(all[i].span) }
    }

    if (all[at - 1].value, all[at].value, all[at + 1].value)
        is (:walking(_), :resting(_), :walking(_)) {
      found.push(all[at].span)
    }
  }

  prove every span: Span {
    is_break(day, guard, span)
      == any at in 1..all.size - 1 { is_between_walks(all, at) and all[at].span == span }
  } by {
    breaks_are_stints(day, guard, all, span)
  }

  found
}

// When the guard's day is over: the first minute from their end in which they're gone, or closing.
pub fn leaves_at(day: Day, guard: Int) -> Int {
  require 0 <= guard < day.plan.guards.size

  spec opens = day.plan.hours.start
  spec end = day.plan.hours_of(day.plan.guards[guard]).end
  claim end <= result <= day.plan.hours.end
  claim every at in end - opens..result - opens {
    day.frames[at][guard] is :watching(_) | :walking(_)
  }

  claim every at in result - opens..day.frames.size { day.frames[at][guard] == :off_shift }

  var minute = day.plan.hours_of(day.plan.guards[guard]).end
  while minute < day.plan.hours.end and day.posts_at(minute)[guard] != :off_shift { minute += 1 }
  minute
}

// The minutes that a pull takes from the guard, which are those within their hours. If it finds
// them held over, it takes what's left of that.
pub fn time_pulled(day: Day, guard: Int) -> Span? {
  require 0 <= guard < day.plan.guards.size
  claim (result is not none) == loses_a_minute(day, guard)

  spec unpulled = Day(day.plan, Trial { ..day.trial, pull: none })
  proof shift_is_unbroken(unpulled, guard)

  pull = try day.trial.pull
  person = day.plan.guards[guard]
  if pull.guard_id != person.id or not day.plan.works_today(person) { return none }
  var there = day.plan.hours_of(person)
  if pull.span.start >= there.end {
    there.end = leaves_at(Day(day.plan, Trial { ..day.trial, pull: none }), guard)
  }

  span = pull.span.within(there)
  prove if span.start < span.end {
    unpulled.frames[span.start - day.plan.hours.start][guard] != :off_shift
      and day.trial.pulls(person, span.start)
  }

  if span.start < span.end { span } else { none }
}

// The guard is pulled in some minute when they'd have been there, with the same crowds.
spec fn loses_a_minute(day: Day, guard: Int) -> Bool {
  require 0 <= guard < day.plan.guards.size

  any at, posts in Day(day.plan, Trial { ..day.trial, pull: none }).frames {
    posts[guard] != :off_shift
      and day.trial.pulls(day.plan.guards[guard], day.plan.hours.start + at)
  }
}

// The guard who's pulled, if that takes no minute from them and so tests nothing.
pub fn pulled_in_vain(day: Day) -> Guard? {
  claim if day.plan.has_distinct_ids() {
    every at, guard in day.plan.guards {
      (result == guard) == (day.trial.pull?.guard_id == guard.id and not loses_a_minute(day, at))
    }
  }

  claim if result is some(guard) { day.plan.guards.has(guard) }

  pull = try day.trial.pull
  guard = try day.plan.guards.find_where(it => it.id == pull.guard_id)
  if time_pulled(day, guard) is none { day.plan.guards[guard] } else { none }
}

pub data Tally { watching: Int, walking: Int, resting: Int }

pub fn tally(day: Day, guard: Int) -> Tally {
  require 0 <= guard < day.plan.guards.size
  claim result.watching == day.frames.count(posts => posts[guard] is :watching(_))
  claim result.walking == day.frames.count(posts => posts[guard] is :walking(_))
  claim result.resting == day.frames.count(posts => posts[guard] is :resting(_))

  // No minute of the shift is lost, or counted twice.
  claim result.watching + result.walking + result.resting
    == shift_minutes(day, guard, day.frames.size)

  var sum = Tally { watching: 0, walking: 0, resting: 0 }
  for at, posts in day.frames {
    invariant sum.watching == day.frames[..at].count(frame => frame[guard] is :watching(_))
    invariant sum.walking == day.frames[..at].count(frame => frame[guard] is :walking(_))
    invariant sum.resting == day.frames[..at].count(frame => frame[guard] is :resting(_))

    match posts[guard] {
      :watching(_) => sum.watching += 1
      :walking(_) => sum.walking += 1
      :resting(_) => sum.resting += 1
      :off_shift => {}
    }
  }

  sum
}

// How many of the day's first `count` minutes are in the guard's shift.
spec fn shift_minutes(day: Day, guard: Int, count: Int) -> Int {
  require 0 <= guard < day.plan.guards.size and 0 <= count <= day.frames.size

  if count == 0 { return 0 }
  was = if count > 1 { day.frames[count - 2][guard] } else { Post.off_shift }
  minute = day.plan.hours.start + count - 1
  is_relieved = is_taken_over(was, day.frames[count - 1], guard)
  is_on =
    is_on_shift(day.plan, day.trial, day.plan.guards[guard], was, minute, is_relieved: is_relieved)
  shift_minutes(day, guard, count - 1) + if is_on { 1 } else { 0 }
}
