// One guard's day. A guard is known here by their position in the plan's list.
import ./clock { Span }
import ./day { Day }
import ./post { Post }
import ./runs { Run, runs }

// An unbroken time at one post.
pub type Stint = Run<Post>

pub fn posts_of(day: Day, guard: Int) -> List<Post> {
  require 0 <= guard < day.plan.guards.size

  day.frames.map(posts => posts[guard])
}

pub fn stints(day: Day, guard: Int) -> List<Stint> {
  runs(posts_of(day, guard), day.plan.hours.start)
}

// The rests between two walks. Those at either end of a shift are only waiting.
pub fn breaks(day: Day, guard: Int) -> List<Span> {
  all = stints(day, guard)
  var found = List<Span>()
  for at in 1..all.size - 1 {
    if (all[at - 1].value, all[at].value, all[at + 1].value)
        is (:walking(_), :resting(_), :walking(_)) {
      found.push(all[at].span)
    }
  }

  found
}

pub data Tally { watching: Int, walking: Int, resting: Int }

pub fn tally(day: Day, guard: Int) -> Tally {
  require 0 <= guard < day.plan.guards.size
  claim result.watching == day.frames.count(posts => posts[guard] is :watching(_))
  claim result.walking == day.frames.count(posts => posts[guard] is :walking(_))
  claim result.resting == day.frames.count(posts => posts[guard] is :resting(_))

  // No minute of the shift is lost, or counted twice.
  claim result.watching + result.walking + result.resting
    == shift_minutes(day, guard, day.frames.size)

  var sum = Tally { watching: 0, walking: 0, resting: 0 }
  for at, posts in day.frames {
    invariant sum.watching == day.frames[..at].count(frame => frame[guard] is :watching(_))
    invariant sum.walking == day.frames[..at].count(frame => frame[guard] is :walking(_))
    invariant sum.resting == day.frames[..at].count(frame => frame[guard] is :resting(_))

    match posts[guard] {
      :watching(_) => sum.watching += 1
      :walking(_) => sum.walking += 1
      :resting(_) => sum.resting += 1
      :off_shift => {}
    }
  }

  sum
}

// How many of the day's first `count` minutes are in the guard's shift.
spec fn shift_minutes(day: Day, guard: Int, count: Int) -> Int {
  require 0 <= guard < day.plan.guards.size and 0 <= count <= day.frames.size

  if count == 0 { return 0 }
  is_on_shift = day.trial.is_on_shift(day.plan.guards[guard], day.plan.hours.start + count - 1)
  shift_minutes(day, guard, count - 1) + if is_on_shift { 1 } else { 0 }
}
