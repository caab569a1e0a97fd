// Why taking the first free tower gives a loop's nth opener its nth tower.
part of relief

// How many of the loop's towers are among the plan's first `count`.
spec fn rank(plan: Plan, loop_id: Id?, count: Int) -> Int {
  require 0 <= count <= plan.towers.size

  plan.towers[..count].count(tower => tower.loop_id == loop_id)
}

// The plan's first guards are in their places, and so have taken each loop's first towers.
spec fn has_opened(plan: Plan, posts: [Post]) -> Bool {
  posts.size <= plan.guards.size
    and (every at, post in posts { post == opening_post(plan, at) })
    and every at, tower in plan.towers {
      placed = openers(plan, tower.loop_id, posts.size)
      posts.has(:watching(tower.id)) == (rank(plan, tower.loop_id, at) < placed)
    }
}

proof fn ranks_skip_nothing(plan: Plan, loop_id: Id?, placed: Int, count: Int) {
  require 0 <= count <= plan.towers.size and placed >= 0
  require every at in 0..count {
    plan.towers[at].loop_id != loop_id or rank(plan, loop_id, at) < placed
  }

  claim rank(plan, loop_id, count) <= placed

  if count > 0 { ranks_skip_nothing(plan, loop_id, placed, count - 1) }
}

proof fn rank_is_position(plan: Plan, loop_id: Id?, at: Int) {
  require 0 <= at < plan.towers.size and plan.towers[at].loop_id == loop_id
  claim rank(plan, loop_id, at) < plan.towers.filter(tower => tower.loop_id == loop_id).size
  claim plan.towers.filter(tower => tower.loop_id == loop_id)[rank(plan, loop_id, at)]
    == plan.towers[at]
  claim every later in at + 1..plan.towers.size {
    rank(plan, loop_id, at) < rank(plan, loop_id, later)
  }

  spec (before, rest) = (plan.towers[..at], plan.towers[at + 1..])
  prove identical(plan.towers, before + [plan.towers[at]] + rest)
  prove identical(
    plan.towers.filter(it => it.loop_id == loop_id),
    before.filter(it => it.loop_id == loop_id)
      + [plan.towers[at]]
      + rest.filter(it => it.loop_id == loop_id),
  )
}

proof fn next_guard_opens(plan: Plan, posts: [Post]) {
  require plan.has_distinct_ids() and has_opened(plan, posts) and posts.size < plan.guards.size
  require plan.is_opener(plan.guards[posts.size])

  spec loop_id = plan.guards[posts.size].loop_id
  spec free =
    plan.towers.find_where(tower => tower.loop_id == loop_id and not posts.has(:watching(tower.id)))
  claim match free {
    some(at) => has_opened(plan, posts + [Post.watching(plan.towers[at].id)])
    none => has_opened(plan, posts + [Post.resting(plan.hours.start)])
  }

  ids_differ(plan)
  spec placed = openers(plan, loop_id, posts.size)
  ranks_skip_nothing(plan, loop_id, placed, free else plan.towers.size)
  if free is some(at) { rank_is_position(plan, loop_id, at) }
}

pub proof fn staffed_chairs_open(plan: Plan, posts: [Post], tower: Int) {
  require opens_in_order(plan, posts) and 0 <= tower < plan.towers.size

  spec loop_id = plan.towers[tower].loop_id

  require every at, guard in plan.guards {
    if guard.loop_id == loop_id and plan.is_opener(guard) { posts[at] != :off_shift }
  }

  require openers(plan, loop_id, plan.guards.size) >= plan.towers.count(it => it.loop_id == loop_id)

  claim posts.has(:watching(plan.towers[tower].id))

  rank_is_position(plan, loop_id, tower)
  has_nth_guard(plan, loop_id, rank(plan, loop_id, tower), plan.guards.size)
}

proof fn has_nth_guard(plan: Plan, loop_id: Id?, nth: Int, count: Int) {
  require 0 <= count <= plan.guards.size and 0 <= nth < openers(plan, loop_id, count)
  claim any at in 0..count {
    plan.guards[at].loop_id == loop_id
      and plan.is_opener(plan.guards[at])
      and openers(plan, loop_id, at) == nth
  }

  if nth < openers(plan, loop_id, count - 1) { has_nth_guard(plan, loop_id, nth, count - 1) }
}
