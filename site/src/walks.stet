// The walks of a day whose times are only guessed.
import ./day { Day }
import ./plan { Plan, Site }

// A walk, in either direction.
pub data Leg { from: Site, to: Site }

spec fn is_between(leg: Leg, a: Site, b: Site) -> Bool {
  (leg.from, leg.to) == (a, b) or (leg.from, leg.to) == (b, a)
}

// This is kept apart from `Plan.timed_walk`, so that a slip there can't also change the claims.
pub spec fn is_untimed(plan: Plan, a: Site, b: Site) -> Bool {
  every it in plan.walks { (it.from, it.to) != (a, b) and (it.from, it.to) != (b, a) }
}

// Each untimed walk that someone starts, in the order that they're first taken.
pub fn untimed_walks(day: Day) -> List<Leg> {
  claim every posts in day.frames {
    every post in posts {
      if post is :walking(walk) and is_untimed(day.plan, walk.from, walk.to) {
        any leg in result { is_between(leg, walk.from, walk.to) }
      }
    }
  }

  claim every leg in result {
    is_untimed(day.plan, leg.from, leg.to) and any posts in day.frames {
      any post in posts {
        post is :walking(walk) and is_between(leg, walk.from, walk.to)
      }
    }
  }

  claim every j, leg in result {
    every i in 0..j { not is_between(result[i], leg.from, leg.to) }
  }

  var taken = List<Leg>()
  for posts in day.frames {
    for post in posts {
      :walking(walk) = post else continue
      (out, back) = (Leg { from: walk.from, to: walk.to }, Leg { from: walk.to, to: walk.from })
      if not taken.has(out) and not taken.has(back) { taken.push(out) }
    }
  }

  taken.filter(leg => day.plan.timed_walk(leg.from, leg.to) is none)
}
