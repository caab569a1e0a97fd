// How the crew moves from one minute to the next. A list of posts has one for each of the plan's
// guards, in the same order.
import ./duty { is_due_off, is_on_shift, is_rostered }
import ./plan { Guard, Plan, Id, Site, Tower, ids_differ }
import ./post { Post, Walk }
import ./trial { Trial }

part proofs/relief

pub spec fn shares_no_chair(posts: [Post]) -> Bool {
  every i, post in posts {
    every j, other in posts {
      if post is :watching(_) and post == other { i == j }
    }
  }
}

// At opening, the guards with a post are exactly those who are rostered.
pub spec fn starts_shifts(plan: Plan, trial: Trial, posts: [Post]) -> Bool {
  posts.size == plan.guards.size and every i, post in posts {
    (post != :off_shift) == is_rostered(plan, trial, plan.guards[i], plan.hours.start)
  }
}

// After that, they're exactly those on shift.
pub spec fn fills_shifts(
  plan: Plan,
  trial: Trial,
  before: [Post],
  after: [Post],
  minute: Int,
) -> Bool {
  before.size == after.size == plan.guards.size and every i, post in after {
    is_relieved = is_taken_over(before[i], after, i)
    (post != :off_shift)
      == is_on_shift(plan, trial, plan.guards[i], before[i], minute, is_relieved: is_relieved)
  }
}

// The guard was in a chair, and another guard has it now.
pub spec fn is_taken_over(was: Post, after: [Post], guard: Int) -> Bool {
  was is :watching(_) and any other, post in after { other != guard and post == was }
}

// This is kept apart from `Post.has_reached`, so that a slip there can't also change the claims.
spec fn ends_walk(post: Post, site: Site, minute: Int) -> Bool {
  post is :walking(walk) and walk.to == site and minute >= walk.arrives
}

// A guard who's still on shift leaves a chair only as someone who has walked over takes it.
pub spec fn waits_for_relief(before: [Post], after: [Post], minute: Int) -> Bool {
  before.size == after.size and every i, post in before {
    if post is :watching(tower) and after[i] != post and after[i] != :off_shift {
      any j, other in before { ends_walk(other, :tower(tower), minute) and after[j] == post }
    }
  }
}

// Nobody lingers at the end of a walk. A guard who's back rests, and a chair that someone has
// reached is taken at once, by them or by another who has reached it too.
pub spec fn is_prompt(before: [Post], after: [Post], minute: Int) -> Bool {
  before.size == after.size and every i, post in before {
    if post is :walking(walk) and minute >= walk.arrives and after[i] != :off_shift {
      match walk.to {
        :station => after[i] == :resting(minute)
        :tower(tower) => any j, other in before {
          ends_walk(other, :tower(tower), minute) and after[j] == :watching(tower)
        }
      }
    }
  }
}

// Every guard sits only at their own loop's towers, and walks only to its next stop or the station.
pub spec fn keeps_to_loops(plan: Plan, posts: [Post]) -> Bool {
  posts.size == plan.guards.size and every i, post in posts {
    loop_id = plan.guards[i].loop_id
    match post {
      :watching(id) => any tower in plan.towers { tower.id == id and tower.loop_id == loop_id }
      :walking(walk) => walk.to == :station or walk.to == plan.stop_after(loop_id, walk.from)
      else => true
    }
  }
}

// A guard who's relieved while due off walks to the station. Every other walk is to the next stop.
pub spec fn heads_the_right_way(plan: Plan, before: [Post], after: [Post], minute: Int) -> Bool {
  before.size == after.size == plan.guards.size and every i, guard in plan.guards {
    if after[i] != before[i] and after[i] is :walking(walk) {
      is_done = before[i] is :watching(_) and is_due_off(plan, guard, before, minute)
      walk.to == if is_done { Site.station } else { plan.stop_after(guard.loop_id, walk.from) }
    }
  }
}

// Nobody gets to a chair or a break but by finishing a walk there, unless their shift is just
// starting or resuming. Every walk starts from where the guard was, and is as long as the plan
// says.
pub spec fn is_on_foot(plan: Plan, trial: Trial, minute: Int, was: Post, now: Post) -> Bool {
  now == was or match now {
    :watching(tower) => ends_walk(was, :tower(tower), minute)
    :resting(since) => since == minute and (was == :off_shift or ends_walk(was, :station, minute))
    :walking(walk) => walk.arrives
        == minute + plan.walk_minutes(walk.from, walk.to) + trial.delay_at(minute)
      and walk.delay == trial.delay_at(minute)
      and match walk.from {
        :station => was is :resting(_)
        :tower(tower) => was == :watching(tower)
      }
    :off_shift => true
  }
}

pub spec fn leaves_station(was: Post, now: Post) -> Bool {
  was is :resting(_) and now is :walking(_)
}

// How many of the plan's first `count` guards are in the loop, with hours that begin at opening.
pub spec fn openers(plan: Plan, loop_id: Id?, count: Int) -> Int {
  require 0 <= count <= plan.guards.size

  plan.guards[..count].count(guard => guard.loop_id == loop_id and plan.is_opener(guard))
}

// A loop's nth opener takes its nth tower, and the rest begin at the station.
spec fn opening_post(plan: Plan, at: Int) -> Post {
  require 0 <= at < plan.guards.size

  if not plan.is_opener(plan.guards[at]) { return :off_shift }
  loop_id = plan.guards[at].loop_id
  ahead = openers(plan, loop_id, at)
  towers = plan.towers.filter(tower => tower.loop_id == loop_id)
  if ahead < towers.size { :watching(towers[ahead].id) } else { :resting(plan.hours.start) }
}

pub spec fn opens_in_order(plan: Plan, posts: [Post]) -> Bool {
  posts.size == plan.guards.size
    and every at, post in posts { post == :off_shift or post == opening_post(plan, at) }
}

pub fn opening_posts(plan: Plan, trial: Trial) -> List<Post> {
  claim shares_no_chair(result) and starts_shifts(plan, trial, result)
  claim every post in result { post is not :walking(_) }
  claim keeps_to_loops(plan, result)
  claim if plan.has_distinct_ids() { opens_in_order(plan, result) }

  var posts = List<Post>()
  for at, guard in plan.guards {
    invariant posts.size == at and shares_no_chair(posts) and every i, post in posts {
      post is not :walking(_) and (post != :off_shift) == plan.is_opener(plan.guards[i])
    }

    invariant every i, post in posts {
      if post is :watching(id) {
        any tower in plan.towers { tower.id == id and tower.loop_id == plan.guards[i].loop_id }
      }
    }

    invariant if plan.has_distinct_ids() { has_opened(plan, posts) }

    if not plan.is_opener(guard) {
      posts.push(:off_shift)
      continue
    }

    free: read Tower? = plan.towers.first_where(tower => {
      tower.loop_id == guard.loop_id and not posts.has(:watching(tower.id))
    })

    proof if plan.has_distinct_ids() { next_guard_opens(plan, posts) }
    posts.push(if free is some(tower) { :watching(tower.id) } else { :resting(plan.hours.start) })
  }

  // A guard who's pulled at opening leaves their own chair empty, and nobody else moves up.
  List.filled_by(posts.size, i => {
    if is_rostered(plan, trial, plan.guards[i], plan.hours.start) {
      posts[i]
    } else {
      Post.off_shift
    }
  })
}

// `sent` has the positions of the resting guards who set off in this minute.
pub fn next_posts(
  plan: Plan,
  trial: Trial,
  before: [Post],
  minute: Int,
  sent: [Int],
) -> List<Post> {
  proved require before.size == plan.guards.size and shares_no_chair(before)
  claim shares_no_chair(result) and fills_shifts(plan, trial, before, result, minute)
  claim waits_for_relief(before, result, minute) and is_prompt(before, result, minute)
  claim if keeps_to_loops(plan, before) { keeps_to_loops(plan, result) }
  claim heads_the_right_way(plan, before, result, minute)
  claim every i, was in before { is_on_foot(plan, trial, minute, was, result[i]) }
  claim every i, was in before {
    leaves_station(was, result[i])
      == (sent.has(i) and was is :resting(_) and is_rostered(plan, trial, plan.guards[i], minute))
  }

  List.filled_by(before.size, i => {
    guard = plan.guards[i]
    is_relieved = before[i] is :watching(chair)
      and relief_at(plan, trial, before, :tower(chair), minute) is not none
    if not is_on_shift(plan, trial, guard, before[i], minute, is_relieved: is_relieved) {
      return Post.off_shift
    }

    match before[i] {
      :off_shift => :resting(minute)
      :resting(_) if sent.has(i) =>
        set_off(plan, trial, :station, plan.stop_after(guard.loop_id, :station), minute)
      :watching(tower) if is_relieved => {
        is_done = is_due_off(plan, guard, before, minute)
        to = if is_done { Site.station } else { plan.stop_after(guard.loop_id, :tower(tower)) }
        set_off(plan, trial, :tower(tower), to, minute)
      }
      :walking(walk) if walk.arrives <= minute => match walk.to {
        :station => :resting(minute)
        :tower(tower) if relief_at(plan, trial, before, walk.to, minute) == i => :watching(tower)
        else => before[i]
      }
      else => before[i]
    }
  })
}

// Who takes this chair now. If two arrive together, the other waits at its foot for a minute.
fn relief_at(plan: Plan, trial: Trial, posts: [Post], site: Site, minute: Int) -> Int? {
  for i, post in posts {
    if post.has_reached(site, minute) and is_on_shift(plan, trial, plan.guards[i], post, minute) {
      return i
    }
  }

  none
}

fn set_off(plan: Plan, trial: Trial, from: Site, to: Site, minute: Int) -> Post {
  delay = trial.delay_at(minute)
  :walking(Walk { from, to, arrives: minute + plan.walk_minutes(from, to) + delay, delay })
}
