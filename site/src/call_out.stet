// The rule for leaving the station, stated from the frames alone. `dispatch` is proved to follow
// it.
import ./duty { can_be_sent, is_due_off }
import ./plan { Id, Loop, Plan }
import ./post { Post }
import ./relief { leaves_station }
import ./trial { Trial }

// The whole rule for setting off, in the minute after these frames. It looks only at the guard's
// own loop: its interval, its last relief, its chairs and its queue.
pub spec fn is_called_out(plan: Plan, trial: Trial, frames: [List<Post>], at: Int) -> Bool {
  posts = frames.last() else return false
  posts.size == plan.guards.size
    and 0 <= at < posts.size
    and is_next_out(plan, trial, posts, plan.hours.start + frames.size, at)
    and any rota in plan.loops {
      rota.id == plan.guards[at].loop_id
        and (frames.size >= tick_after(rota, last_relief(plan, rota.id, frames))
          or has_gap(plan, rota.id, posts, plan.hours.start + frames.size))
    }
}

// The frame in which one of the loop's guards last left the station, or 0 if none has yet.
pub spec fn last_relief(plan: Plan, loop_id: Id, frames: [List<Post>]) -> Int {
  claim 0 <= result <= max(frames.size - 1, 0)

  at = frames.size - 1
  if at <= 0 { return 0 }
  if sends_relief(plan, loop_id, frames[at - 1], frames[at]) { return at }
  last_relief(plan, loop_id, frames[..at])
}

spec fn sends_relief(plan: Plan, loop_id: Id, before: [Post], after: [Post]) -> Bool {
  before.size == after.size == plan.guards.size and any i, guard in plan.guards {
    guard.loop_id == loop_id and leaves_station(before[i], after[i])
  }
}

// The first time after `last` that's a whole number of the loop's intervals from opening. Both are
// in minutes since opening.
pub spec fn tick_after(rota: Loop, last: Int) -> Int { (last / rota.interval + 1) * rota.interval }

// The chair was empty a minute ago, or the guard who was in it is now due off.
pub spec fn calls_for_cover(plan: Plan, tower: Id, posts: [Post], minute: Int) -> Bool {
  require posts.size == plan.guards.size

  every at, post in posts {
    if post == :watching(tower) { is_due_off(plan, plan.guards[at], posts, minute) }
  }
}

// One of the loop's chairs calls for cover, and nobody is walking to it or to one of the loop's
// before it.
pub spec fn has_gap(plan: Plan, loop_id: Id, posts: [Post], minute: Int) -> Bool {
  require posts.size == plan.guards.size

  any at, tower in plan.towers {
    tower.loop_id == loop_id
      and calls_for_cover(plan, tower.id, posts, minute)
      and every earlier in 0..=at {
        plan.towers[earlier].loop_id != loop_id or every post in posts {
          not (post is :walking(walk) and walk.to == :tower(plan.towers[earlier].id))
        }
      }
  }
}

// The guard is resting and can be sent, their loop has towers, and nobody is ahead of them in its
// queue.
pub spec fn is_next_out(plan: Plan, trial: Trial, posts: [Post], minute: Int, at: Int) -> Bool {
  require posts.size == plan.guards.size and 0 <= at < posts.size

  posts[at] is :resting(_)
    and can_be_sent(plan, trial, plan.guards[at], posts, minute)
    and (any tower in plan.towers { tower.loop_id == plan.guards[at].loop_id })
    and every other in 0..posts.size { not is_ahead(plan, trial, posts, minute, other, at) }
}

// Whoever has rested longer is ahead. Of two who came back together, it's the first in the plan.
spec fn is_ahead(
  plan: Plan,
  trial: Trial,
  posts: [Post],
  minute: Int,
  one: Int,
  other: Int,
) -> Bool {
  require posts.size == plan.guards.size and 0 <= one < posts.size and 0 <= other < posts.size

  (:resting(since), :resting(others)) = (posts[one], posts[other]) else return false
  plan.guards[one].loop_id == plan.guards[other].loop_id
    and can_be_sent(plan, trial, plan.guards[one], posts, minute)
    and (since < others or (since == others and one < other))
}

// If any of a loop's guards is resting and can be sent, one of them is next.
pub proof fn someone_is_next(plan: Plan, trial: Trial, posts: [Post], minute: Int, spare: Int) {
  require 0 <= spare < posts.size == plan.guards.size
  require posts[spare] is :resting(_)
    and can_be_sent(plan, trial, plan.guards[spare], posts, minute)
  require any tower in plan.towers { tower.loop_id == plan.guards[spare].loop_id }
  claim any at, guard in plan.guards {
    guard.loop_id == plan.guards[spare].loop_id and is_next_out(plan, trial, posts, minute, at)
  }

  prove is_next_out(
    plan,
    trial,
    posts,
    minute,
    head_of_queue(plan, trial, posts, minute, spare, posts.size),
  )
}

// Who's furthest ahead, of `spare` and the plan's first `count` guards.
spec fn head_of_queue(
  plan: Plan,
  trial: Trial,
  posts: [Post],
  minute: Int,
  spare: Int,
  count: Int,
) -> Int {
  require 0 <= spare < posts.size == plan.guards.size and 0 <= count <= posts.size
  claim result == spare
    or (0 <= result < count and is_ahead(plan, trial, posts, minute, result, spare))
  claim every other in 0..count { not is_ahead(plan, trial, posts, minute, other, result) }

  if count == 0 { return spare }
  head = head_of_queue(plan, trial, posts, minute, spare, count - 1)
  if is_ahead(plan, trial, posts, minute, count - 1, head) { count - 1 } else { head }
}
