// When the station sends a resting guard out to begin a round of reliefs, and whom it sends.
import ./call_out { calls_for_cover, has_gap, is_next_out, last_relief, tick_after }
import ./duty { can_be_sent, is_due_off }
import ./plan { Id, Loop, Plan }
import ./post { Post }
import ./trial { Trial }

// `due` has the time of each loop's next relief.
pub type Dispatcher { due: List<Int> }

// Each relief is due at the first tick of its loop's clock since the last one left.
pub spec fn Dispatcher.follows(self, plan: Plan, frames: [List<Post>]) -> Bool {
  @due.size == plan.loops.size and every at, rota in plan.loops {
    @due[at] == plan.hours.start + tick_after(rota, last_relief(plan, rota.id, frames))
  }
}

pub fn Dispatcher.new(plan: Plan) -> Dispatcher {
  claim result.due.size == plan.loops.size
  claim every at, rota in plan.loops { result.due[at] == plan.hours.start + tick_after(rota, 0) }

  Dispatcher { due: plan.loops.map(rota => plan.hours.start + rota.interval) }
}

// Returns the positions of the guards who set off. A relief that's due waits until someone is back
// at the station. The one after it is still due on time, which is how a delay eats into a break.
pub fn Dispatcher.send(
  edit self,
  plan: Plan,
  trial: Trial,
  posts: [Post],
  minute: Int,
) -> List<Int> {
  proved require posts.size == plan.guards.size
    and @due.size == plan.loops.size
    and minute > plan.hours.start
  claim every i in 0..posts.size {
    result.has(i)
      == (is_next_out(plan, trial, posts, minute, i) and any at, rota in plan.loops {
        rota.id == plan.guards[i].loop_id
          and (minute >= (old @due)[at] or has_gap(plan, rota.id, posts, minute))
      })
  }

  claim @due.size == plan.loops.size and every at, rota in plan.loops {
    @due[at] == due_after(plan, trial, posts, minute, rota, (old @due)[at])
  }

  var sent = List<Int>()
  for at, rota in plan.loops {
    // Only the loops so far have had their next relief moved on.
    invariant @due.size == plan.loops.size and every index, other in plan.loops {
      @due[index]
        == if index < at {
          due_after(plan, trial, posts, minute, other, (old @due)[index])
        } else {
          (old @due)[index]
        }
    }

    // Each loop so far has sent its next guard, if a relief is due or a chair calls for cover.
    invariant every i in 0..posts.size {
      sent.has(i)
        == (is_next_out(plan, trial, posts, minute, i) and any index in 0..at {
          plan.loops[index].id == plan.guards[i].loop_id
            and (minute >= (old @due)[index] or has_gap(plan, plan.loops[index].id, posts, minute))
        })
    }

    if minute < @due[at] and not needs_cover(plan, rota.id, posts, minute) { continue }
    sent.push(longest_rested(plan, trial, rota.id, posts, minute) else continue)
    @due[at] = next_due(plan, rota, minute)
  }

  sent
}

// When the loop's next relief is due once this minute is over, if it was due at `due` before.
spec fn due_after(
  plan: Plan,
  trial: Trial,
  posts: [Post],
  minute: Int,
  rota: Loop,
  due: Int,
) -> Int {
  require posts.size == plan.guards.size

  has_spare = any i, guard in plan.guards {
    guard.loop_id == rota.id and is_next_out(plan, trial, posts, minute, i)
  }

  if has_spare and (minute >= due or has_gap(plan, rota.id, posts, minute)) {
    plan.hours.start + tick_after(rota, minute - plan.hours.start)
  } else {
    due
  }
}

fn next_due(plan: Plan, rota: Loop, minute: Int) -> Int {
  claim result == plan.hours.start + tick_after(rota, minute - plan.hours.start)

  minute + rota.interval - (minute - plan.hours.start) % rota.interval
}

// Whether a chair is empty, or its guard is due off, with no relief coming round to it. That
// doesn't wait for the clock.
fn needs_cover(plan: Plan, loop_id: Id, posts: [Post], minute: Int) -> Bool {
  proved require posts.size == plan.guards.size
  claim result == has_gap(plan, loop_id, posts, minute)

  for tower in plan.towers {
    if tower.loop_id != loop_id { continue }
    if posts.any(post => post is :walking(walk) and walk.to == :tower(tower.id)) { return false }
    if not has_staying_guard(plan, tower.id, posts, minute) { return true }
  }

  false
}

fn has_staying_guard(plan: Plan, tower: Id, posts: [Post], minute: Int) -> Bool {
  proved require posts.size == plan.guards.size
  claim result != calls_for_cover(plan, tower, posts, minute)

  for at, post in posts {
    if post == :watching(tower) and not is_due_off(plan, plan.guards[at], posts, minute) {
      return true
    }
  }

  false
}

fn longest_rested(plan: Plan, trial: Trial, loop_id: Id, posts: [Post], minute: Int) -> Int? {
  proved require posts.size == plan.guards.size
  claim if result is some(at) { 0 <= at < posts.size }
  claim every at, guard in plan.guards {
    (result == at) == (guard.loop_id == loop_id and is_next_out(plan, trial, posts, minute, at))
  }

  if plan.stop_after(loop_id, :station) == :station { return none }

  var rested = List<(Int, Int)>()
  for at, guard in plan.guards {
    invariant every i in 0..at {
      if plan.guards[i].loop_id == loop_id
          and can_be_sent(plan, trial, plan.guards[i], posts, minute)
          and posts[i] is :resting(since) {
        rested.has((since, i))
      }
    }

    invariant every (since, i) in rested {
      0 <= i < at
        and plan.guards[i].loop_id == loop_id
        and can_be_sent(plan, trial, plan.guards[i], posts, minute)
        and posts[i] == :resting(since)
    }

    if guard.loop_id != loop_id or not can_be_sent(plan, trial, guard, posts, minute) { continue }
    if posts[at] is :resting(since) { rested.push((since, at)) }
  }

  rested.min()?.1
}
