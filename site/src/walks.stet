// The walks of a day whose times are only guessed.
import ./day { Day }
import ./plan { Plan, Site }
import ./post { Post }

// A walk, in either direction.
pub data Leg { from: Site, to: Site }

spec fn is_between(leg: Leg, a: Site, b: Site) -> Bool {
  (leg.from, leg.to) == (a, b) or (leg.from, leg.to) == (b, a)
}

// This is kept apart from `Plan.timed_walk`, so that a slip there can't also change the claims.
pub spec fn is_untimed(plan: Plan, a: Site, b: Site) -> Bool {
  every it in plan.walks { (it.from, it.to) != (a, b) and (it.from, it.to) != (b, a) }
}

spec fn is_walked(leg: Leg, posts: [Post]) -> Bool {
  any post in posts {
    post is :walking(walk) and is_between(leg, walk.from, walk.to)
  }
}

spec fn has_walks_of(legs: [Leg], posts: [Post]) -> Bool {
  every post in posts {
    if post is :walking(walk) {
      any leg in legs { is_between(leg, walk.from, walk.to) }
    }
  }
}

spec fn has_each_once(legs: [Leg]) -> Bool {
  every j, leg in legs {
    every i in 0..j { not is_between(legs[i], leg.from, leg.to) }
  }
}

// Each untimed walk that someone starts, in the order that they're first taken.
pub fn untimed_walks(day: Day) -> List<Leg> {
  claim every posts in day.frames {
    every post in posts {
      if post is :walking(walk) and is_untimed(day.plan, walk.from, walk.to) {
        any leg in result { is_between(leg, walk.from, walk.to) }
      }
    }
  }

  claim every leg in result {
    is_untimed(day.plan, leg.from, leg.to) and any posts in day.frames { is_walked(leg, posts) }
  }

  claim has_each_once(result)

  var taken = List<Leg>()
  for at, posts in day.frames {
    invariant has_each_once(taken)

    for post in posts {
      invariant every done in day.frames[..at] { has_walks_of(taken, done) }
      invariant every leg in taken {
        any frame in day.frames { is_walked(leg, frame) }
      }

      invariant has_each_once(taken)

      :walking(walk) = post else continue
      (out, back) = (Leg { from: walk.from, to: walk.to }, Leg { from: walk.to, to: walk.from })
      if not taken.has(out) and not taken.has(back) { taken.push(out) }
    }
  }

  taken.filter(leg => day.plan.timed_walk(leg.from, leg.to) is none)
}
