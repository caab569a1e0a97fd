// Everything that the supervisor enters: the beach, the crew and the loops.
import fields
import json { Json }
import ./clock { Span, minutes_in_a_day }

// A walk that nobody has timed is taken to last this long.
pub const untimed_walk = 5

// Stretches, towers, guards and loops share one series of ids, so none can pass for another.
pub type Id = Int

pub type Hours = Span where 0 <= it.start < it.end <= minutes_in_a_day
pub type Minutes = Int where 1 <= it <= minutes_in_a_day, "Enter from 1 to 1440 minutes."

// A guard's hours as they were entered. With no time picked, they follow the beach's.
pub data OwnHours { start: Int? = none, end: Int? = none }
  where 0 <= (start else 0) < (end else minutes_in_a_day) <= minutes_in_a_day

// A part of the water. They're listed in their order along the shore.
pub data Stretch { key id: Id, name: Text }

pub data Tower {
  key id: Id,
  name: Text,
  sees: List<Id> = [],
  needs: List<Text> = [],
  loop_id: Id? = none,
}

pub data Guard {
  key id: Id,
  name: Text,
  is_rookie: Bool = false,
  qualifications: List<Text> = [],
  loop_id: Id? = none,
  hours: OwnHours = OwnHours {},
  leaves_on_time: Bool = false,
}

// A relief sets off from the station every `interval`, and goes round the loop's towers in the
// order that the plan lists them.
pub data Loop { key id: Id, name: Text, interval: Minutes = 30 }

// The station is where guards rest.
pub type Site = station | tower(Id)

// A walk takes as long in either direction.
pub data TimedWalk { from: Site, to: Site, minutes: Minutes }

pub data Plan {
  name: Text,
  hours: Hours = Span { start: 10 * 60, end: 18 * 60 },
  longest_turn: Minutes = 40,
  shortest_break: Minutes = 10,
  longest_without_break: Minutes = 180,
  handover: Minutes = 20,
  stretches: List<Stretch> = [],
  towers: List<Tower> = [],
  guards: List<Guard> = [],
  loops: List<Loop> = [],
  walks: List<TimedWalk> = [],
}

pub Plan is Json
pub OwnHours is Json { writes_null = true }
pub Guard is fields.Fields
pub Tower is fields.Fields

pub spec fn Plan.ids(self) -> [Id] {
  @stretches.map(it => it.id)
    + @towers.map(it => it.id)
    + @guards.map(it => it.id)
    + @loops.map(it => it.id)
}

// No two things share an id. A plan from outside is refused otherwise.
pub spec fn Plan.has_distinct_ids(self) -> Bool { @ids().all_distinct(id => id) }

// The same, in the form that proofs use.
pub proof fn ids_differ(plan: Plan) {
  require plan.has_distinct_ids()
  claim plan.stretches.all_distinct(it => it.id) and plan.towers.all_distinct(it => it.id)
  claim plan.guards.all_distinct(it => it.id)
  claim every guard in plan.guards {
    every stretch in plan.stretches { guard.id != stretch.id }
  }
}

pub fn Plan.towers_in(self, loop_id: Id?) -> List<Tower> {
  @towers.filter(tower => tower.loop_id == loop_id)
}

pub fn Plan.guards_in(self, loop_id: Id?) -> List<Guard> {
  @guards.filter(guard => guard.loop_id == loop_id)
}

// The guard's hours, cut to the beach's. There may be no minutes left.
pub fn Plan.hours_of(self, guard: Guard) -> Span {
  claim @hours.start <= result.start <= result.end <= @hours.end
  claim every minute in @hours.start..@hours.end {
    (result.start <= minute < result.end)
      == ((if guard.hours.start is some(start) { minute >= start })
        and if guard.hours.end is some(end) { minute < end })
  }

  Span { start: guard.hours.start else @hours.start, end: guard.hours.end else @hours.end }.within(
    @hours
  )
}

// A guard who's in no loop, or is left with no minutes, is off today.
pub fn Plan.works_today(self, guard: Guard) -> Bool {
  claim result == (guard.loop_id != none and @hours_of(guard).start != @hours_of(guard).end)

  guard.loop_id is not none and @hours_of(guard).minutes() > 0
}

pub fn Plan.has_guards_in_loops(self) -> Bool { @guards.any(guard => guard.loop_id is not none) }

// Whether the guard's hours begin at opening.
pub fn Plan.is_opener(self, guard: Guard) -> Bool {
  claim result == (@hours_of(guard).start == @hours.start and @hours_of(guard).end > @hours.start)

  @hours_of(guard).has(@hours.start)
}

pub fn Plan.site_name(self, site: Site) -> Text {
  :tower(id) = site else return "Station"
  (@towers.first_where(tower => tower.id == id) else panic("the tower isn't in the plan")).name
}

// The station, and then the loop's towers in the plan's order.
pub spec fn Plan.route(self, loop_id: Id?) -> [Site] {
  [Site.station] + @towers.filter(it => it.loop_id == loop_id).map(it => Site.tower(it.id))
}

// The route, for code to use. The two are kept apart, so that a slip here can't change the claims.
pub fn Plan.stops(self, loop_id: Id?) -> List<Site> {
  claim result == @route(loop_id)

  [Site.station] + @towers_in(loop_id).map(tower => Site.tower(tower.id))
}

// Where the tower's relief walks from.
pub fn Plan.stop_before(self, tower: Tower) -> Site {
  stops = @stops(tower.loop_id)
  at = stops.find(:tower(tower.id)) else return :station
  stops[at - 1]
}

// Where a guard of this loop walks to from `site`. The last tower leads back to the station.
pub fn Plan.stop_after(self, loop_id: Id?, site: Site) -> Site {
  spec route = @route(loop_id)
  claim result == match route.find(site) {
    some(at) if at + 1 < route.size => route[at + 1]
    else => Site.station
  }

  // The harm: nobody is led to a closed tower, or to another loop's.
  claim if result is :tower(id) {
    any it in @towers { it.id == id and it.loop_id == loop_id }
  }

  var previous = Site.station
  for at, tower in @towers {
    spec passed = [Site.station]
      + @towers[..at].filter(it => it.loop_id == loop_id).map(it => Site.tower(it.id))

    invariant previous == passed[passed.size - 1] and not passed[..passed.size - 1].has(site)

    if tower.loop_id != loop_id { continue }
    if previous == site { return :tower(tower.id) }
    previous = :tower(tower.id)
  }

  :station
}

pub fn TimedWalk.joins(self, a: Site, b: Site) -> Bool {
  (@from == a and @to == b) or (@from == b and @to == a)
}

pub fn Plan.timed_walk(self, from: Site, to: Site) -> Minutes? {
  @walks.first_where(walk => walk.joins(from, to))?.minutes
}

pub fn Plan.walk_minutes(self, from: Site, to: Site) -> Minutes {
  spec times = @walks.filter(it => (it.from, it.to) == (from, to) or (it.to, it.from) == (from, to))
  claim result == if times.is_empty() { 5 } else { times[0].minutes }

  @timed_walk(from, to) else untimed_walk
}

// How long a relief spends walking, from the station round the loop and back.
pub fn Plan.lap_minutes(self, loop_id: Id) -> Int {
  stops = @stops(loop_id)
  if stops == [Site.station] { return 0 }
  stops.sum(stop => Int(@walk_minutes(stop, @stop_after(loop_id, stop))))
}
