// Who has their eyes on which water.
import ./clock { Span }
import ./day { Day }
import ./plan { Id, Plan }
import ./post { Post }
import ./runs { flagged, is_spell }

pub fn towers_over(plan: Plan, stretch: Id) -> List<Id> {
  plan.towers.filter(tower => tower.sees.has(stretch)).map(tower => tower.id)
}

// How many guards are in the chairs of these towers. Nobody else counts as watching.
pub fn watchers(posts: [Post], towers: [Id]) -> Int {
  posts.count(post => post is :watching(tower) and towers.has(tower))
}

pub spec fn is_watched(plan: Plan, posts: [Post], stretch: Id) -> Bool {
  any tower in plan.towers { tower.sees.has(stretch) and posts.has(:watching(tower.id)) }
}

pub spec fn is_unwatched_spell(day: Day, stretch: Id, span: Span) -> Bool {
  is_spell(
    day.frames.map(posts => not is_watched(day.plan, posts, stretch)),
    day.plan.hours.start,
    span,
  )
}

pub fn unwatched(day: Day, stretch: Id) -> List<Span> {
  claim every span: Span { result.has(span) == is_unwatched_spell(day, stretch, span) }
  claim result.all_distinct(span => span)
  claim every at, posts in day.frames {
    is_watched(day.plan, posts, stretch)
      != any span in result { span.has(day.plan.hours.start + at) }
  }

  towers = towers_over(day.plan, stretch)
  flags = day.frames.map(posts => watchers(posts, towers) == 0)
  prove every at, posts in day.frames { flags[at] != is_watched(day.plan, posts, stretch) }
  flagged(flags, day.plan.hours.start)
}

// A rookie in a chair is alone unless an experienced guard is watching some of the same water.
pub fn is_alone(plan: Plan, posts: [Post], guard: Int) -> Bool {
  require posts.size == plan.guards.size and 0 <= guard < posts.size
  claim result == is_lone_rookie(plan, posts, guard)

  if not plan.guards[guard].is_rookie or posts[guard] is not :watching(_) { return false }
  not plan.stretches.any(stretch => {
    can_see(plan, posts[guard], stretch.id) and has_experienced_eyes(plan, posts, stretch.id)
  })
}

fn can_see(plan: Plan, post: Post, stretch: Id) -> Bool {
  claim result == is_watched(plan, [post], stretch)

  post is :watching(id) and plan.towers.any(tower => tower.id == id and tower.sees.has(stretch))
}

fn has_experienced_eyes(plan: Plan, posts: [Post], stretch: Id) -> Bool {
  for at, guard in plan.guards {
    if not guard.is_rookie and can_see(plan, posts[at], stretch) { return true }
  }

  false
}

pub spec fn is_lone_rookie(plan: Plan, posts: [Post], guard: Int) -> Bool {
  require posts.size == plan.guards.size and 0 <= guard < posts.size

  plan.guards[guard].is_rookie and posts[guard] is :watching(_) and every other, post in posts {
    plan.guards[other].is_rookie or every stretch in plan.stretches {
      not (can_see(plan, post, stretch.id) and can_see(plan, posts[guard], stretch.id))
    }
  }
}

pub spec fn is_lone_spell(day: Day, guard: Int, span: Span) -> Bool {
  require 0 <= guard < day.plan.guards.size

  is_spell(
    day.frames.map(posts => is_lone_rookie(day.plan, posts, guard)),
    day.plan.hours.start,
    span,
  )
}

pub fn times_alone(day: Day, guard: Int) -> List<Span> {
  require 0 <= guard < day.plan.guards.size
  claim every span: Span { result.has(span) == is_lone_spell(day, guard, span) }
  claim result.all_distinct(span => span)
  claim every at, posts in day.frames {
    is_lone_rookie(day.plan, posts, guard)
      == any span in result { span.has(day.plan.hours.start + at) }
  }

  flagged(day.frames.map(posts => is_alone(day.plan, posts, guard)), day.plan.hours.start)
}
