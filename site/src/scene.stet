// Where things go on the picture of the beach. The sea is at the top.
import ./plan { Id, Plan, Site, Tower }
import ./post { Post, Walk }

pub const height = 330.0
pub const tower_ground = 212.0

const least_width = 1000.0
const least_room = 96.0  // For a stretch or a tower, with its name.
const chair_level = 166.0
const path_level = 250.0
const station_level = 306.0

pub data Point { x: F64, y: F64 }

pub type Scene { pub readonly width: F64, pub readonly stretch_width: F64, tower_xs: Map<Id, F64> }

// Each tower stands behind the middle of what it sees, or as near as the other towers allow.
pub fn Scene.new(plan: Plan) -> Scene {
  width = max(least_width, least_room * F64(max(plan.stretches.size, plan.towers.size)))
  stretch_width = width / F64(max(plan.stretches.size, 1))
  wishes = plan.towers.map(tower => (tower.id, middle_of_view(plan, tower) * width))

  var tower_xs = Map<Id, F64>(), leftmost = least_room / 2.0
  for at, (id, wish) in wishes.sorted_by(((_, wish)) => wish.to_int_clamped(0, 1 << 30)) {
    rightmost = width - least_room * (F64(wishes.size - at) - 0.5)
    x = min(max(wish, leftmost), rightmost)
    tower_xs[id] = x
    leftmost = x + least_room
  }

  Scene { width, stretch_width, tower_xs }
}

// From 0 at the left end of the beach to 1 at the right.
fn middle_of_view(plan: Plan, tower: Tower) -> F64 {
  seen = tower.sees.filter_map(id => plan.stretches.find_where(stretch => stretch.id == id))
  if seen.is_empty() { return 1.0 }
  (F64(seen.sum(at => Int(at))) / F64(seen.size) + 0.5) / F64(plan.stretches.size)
}

pub fn Scene.chair(self, tower: Id) -> Point {
  Point { x: @tower_xs.get(tower) else panic("the tower isn't in the scene"), y: chair_level }
}

// Where a walk to or from the site ends.
pub fn Scene.door(self, site: Site) -> Point {
  match site {
    :station => Point { x: @width / 2.0, y: station_level }
    :tower(id) => Point { x: @chair(id).x, y: path_level }
  }
}

// A path sags away from the water, and more if it's long, so that it clears the towers between.
fn Scene.bend(self, from: Site, to: Site) -> Point {
  (a, b) = (@door(from), @door(to))
  Point { x: (a.x + b.x) / 2.0, y: (a.y + b.y) / 2.0 + min((a.x - b.x).abs() / 9.0, 44.0) }
}

// The path as SVG draws it.
pub fn Scene.path(self, from: Site, to: Site) -> Text {
  (a, bend, b) = (@door(from), @bend(from, to), @door(to))
  "M{a.x} {a.y} Q{bend.x} {bend.y} {b.x} {b.y}"
}

fn Scene.along(self, walk: Walk, part: F64) -> Point {
  (a, bend, b) = (@door(walk.from), @bend(walk.from, walk.to), @door(walk.to))
  between(between(a, bend, part), between(bend, b, part), part)
}

fn between(a: Point, b: Point, part: F64) -> Point {
  Point { x: a.x + (b.x - a.x) * part, y: a.y + (b.y - a.y) * part }
}

// `time` is in minutes, with a fraction so that walkers glide. A guard who's off shift is nowhere.
pub fn Scene.spot(self, plan: Plan, posts: [Post], guard: Int, time: F64) -> Point? {
  match posts[guard] {
    :watching(tower) => @chair(tower)
    :walking(walk) => {
      length = F64(plan.walk_minutes(walk.from, walk.to) + walk.delay)
      @along(walk, min(1.0 - (F64(walk.arrives) - time) / length, 1.0))
    }
    :resting(_) => @bench(count_resting(posts[..guard]), count_resting(posts))
    :off_shift => none
  }
}

fn count_resting(posts: [Post]) -> Int { posts.count(post => post is :resting(_)) }

// Resting guards sit on either side of the station in turn, and squeeze up if there are many.
fn Scene.bench(self, seat: Int, seats: Int) -> Point {
  side = if seat % 2 == 0 { -1.0 } else { 1.0 }
  spacing = min(least_room, (@width / 2.0 - least_room) / F64(seats.ceil_div(2)))
  Point { x: @width / 2.0 + side * (88.0 + spacing * F64(seat / 2)), y: station_level + 8.0 }
}
