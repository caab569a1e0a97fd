// What a guard is doing in one minute.
import ./plan { Id, Site }

// `delay` is the part of the walk that crowds added.
pub data Walk { from: Site, to: Site, arrives: Int, delay: Int }

// A guard has just one post in each minute, so nobody can both walk and watch.
pub type Post = watching(tower: Id) | walking(Walk) | resting(since: Int) | off_shift

pub fn Post.has_reached(self, site: Site, minute: Int) -> Bool {
  self is :walking(walk) and walk.to == site and walk.arrives <= minute
}
