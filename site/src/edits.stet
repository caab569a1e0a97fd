// Changes to a plan. Whatever is removed takes every mention of it along.
import unicode
import ./plan { Guard, Id, Loop, Minutes, OwnHours, Plan, Site, Stretch, TimedWalk, Tower }

pub fn ids_in(plan: Plan) -> List<Id> {
  plan.stretches.map(it => it.id)
    + plan.towers.map(it => it.id)
    + plan.guards.map(it => it.id)
    + plan.loops.map(it => it.id)
}

fn unused_id(plan: Plan) -> Id {
  claim not plan.ids().has(result)

  used = Set.of(ids_in(plan))
  var id = 1
  while used.has(id) { id += 1 }
  id
}

// Such as "Loop 3", counting on from how many there are.
fn unused_name(kind: Str, names: [Text]) -> Text {
  var number = names.size + 1
  while names.has("{kind} {number}") { number += 1 }
  "{kind} {number}"
}

// A blank name is turned down, since nothing could be told apart by it.
pub fn rename(edit plan: Plan, id: Id, typed: Str) {
  name = unicode.trim(typed)
  if name.is_empty() { return }
  if edit plan.stretches.first_where(it => it.id == id) is some(stretch) { stretch.name = name }
  if edit plan.towers.first_where(it => it.id == id) is some(tower) { tower.name = name }
  if edit plan.guards.first_where(it => it.id == id) is some(guard) { guard.name = name }
  if edit plan.loops.first_where(it => it.id == id) is some(rota) { rota.name = name }
}

pub fn rename_beach(edit plan: Plan, typed: Str) {
  name = unicode.trim(typed)
  if not name.is_empty() { plan.name = name }
}

pub fn add_stretch(edit plan: Plan) -> Id {
  claim if (old plan).has_distinct_ids() { plan.has_distinct_ids() }

  id = unused_id(plan)
  plan.stretches.push(Stretch {
    id,
    name: unused_name("Stretch", plan.stretches.map(it => it.name)),
  })

  id
}

pub fn add_tower(edit plan: Plan) -> Id {
  claim if (old plan).has_distinct_ids() { plan.has_distinct_ids() }

  id = unused_id(plan)
  plan.towers.push(Tower { id, name: unused_name("Tower", plan.towers.map(it => it.name)) })
  id
}

pub fn add_loop(edit plan: Plan) -> Id {
  claim if (old plan).has_distinct_ids() { plan.has_distinct_ids() }

  id = unused_id(plan)
  plan.loops.push(Loop { id, name: unused_name("Loop", plan.loops.map(it => it.name)) })
  id
}

pub fn add_guard(edit plan: Plan) -> Id {
  claim if (old plan).has_distinct_ids() { plan.has_distinct_ids() }

  id = unused_id(plan)
  plan.guards.push(Guard { id, name: unused_name("Guard", plan.guards.map(it => it.name)) })
  id
}

pub fn remove(edit plan: Plan, id: Id) {
  for edit tower in plan.towers {
    tower.sees.retain(stretch => stretch != id)
    if tower.loop_id == id { tower.loop_id = none }
  }

  for edit guard in plan.guards {
    if guard.loop_id == id { guard.loop_id = none }
  }

  plan.walks.retain(walk => walk.from != :tower(id) and walk.to != :tower(id))
  plan.stretches.retain(it => it.id != id)
  plan.towers.retain(it => it.id != id)
  plan.guards.retain(it => it.id != id)
  plan.loops.retain(it => it.id != id)
}

// Puts a guard or a tower in a loop, or in none.
pub fn assign(edit plan: Plan, id: Id, loop_id: Id?) {
  if edit plan.towers.first_where(it => it.id == id) is some(tower) { tower.loop_id = loop_id }
  if edit plan.guards.first_where(it => it.id == id) is some(guard) { guard.loop_id = loop_id }
}

// Like `assign`, but behind those who are there already, so that none of them changes places.
pub fn assign_last(edit plan: Plan, id: Id, loop_id: Id?) {
  assign(edit plan, id, loop_id)
  if loop_id is none { return }
  move_behind(edit plan.towers, it => it.id == id, it => it.loop_id == loop_id)
  move_behind(edit plan.guards, it => it.id == id, it => it.loop_id == loop_id)
}

fn move_behind<T>(edit items: List<T>, is_moving: fn(T) -> Bool, is_ahead: fn(T) -> Bool) {
  from = items.find_where(is_moving) else return
  to = items.find_last_where(is_ahead) else return
  moved = items.remove(from)
  items.insert(to, moved)
}

pub fn toggle_sight(edit plan: Plan, tower_id: Id, stretch: Id) {
  if edit plan.towers.first_where(it => it.id == tower_id) is some(tower) {
    if tower.sees.has(stretch) {
      tower.sees.retain(id => id != stretch)
    } else {
      tower.sees.push(stretch)
    }
  }
}

pub fn set_rookie(edit plan: Plan, id: Id, is_rookie: Bool) {
  if edit plan.guards.first_where(it => it.id == id) is some(guard) { guard.is_rookie = is_rookie }
}

pub fn set_hours(edit plan: Plan, id: Id, hours: OwnHours) {
  if edit plan.guards.first_where(it => it.id == id) is some(guard) { guard.hours = hours }
}

pub fn set_leaves_on_time(edit plan: Plan, id: Id, leaves_on_time: Bool) {
  if edit plan.guards.first_where(it => it.id == id) is some(guard) {
    guard.leaves_on_time = leaves_on_time
  }
}

pub fn qualifications_in(plan: Plan) -> List<Text> {
  named = plan.towers.flat_map(it => it.needs) + plan.guards.flat_map(it => it.qualifications)
  distinct(named).sorted()
}

// A known qualification keeps its spelling, so that "first aid" meets a need for "First aid".
pub fn spelled_as_in(known: [Text], typed: Str) -> Text {
  known.first_where(it => unicode.name_key(it) == unicode.name_key(typed)) else unicode.trim(typed)
}

// Sets what a guard holds or a tower needs.
pub fn set_qualifications(edit plan: Plan, id: Id, typed: [Text]) {
  replace_qualifications(edit plan, id, [])
  replace_qualifications(edit plan, id, as_entered(qualifications_in(plan), typed))
}

// Leaves each qualification as if it had been typed. Its first mention decides its capitals.
pub fn respell_qualifications(edit plan: Plan) {
  known = qualifications_in(plan).map(name => Text(unicode.trim(name)))
  for edit tower in plan.towers { tower.needs = as_entered(known, tower.needs) }
  for edit guard in plan.guards {
    guard.qualifications = as_entered(known, guard.qualifications)
  }
}

fn as_entered(known: [Text], typed: [Text]) -> List<Text> {
  distinct(typed.map(name => spelled_as_in(known, name)).filter(name => name != ""))
}

fn replace_qualifications(edit plan: Plan, id: Id, names: [Text]) {
  if edit plan.towers.first_where(it => it.id == id) is some(tower) { tower.needs = names }
  if edit plan.guards.first_where(it => it.id == id) is some(guard) { guard.qualifications = names }
}

fn distinct(names: [Text]) -> List<Text> {
  var seen = Set<Text>()
  names.filter(name => seen.add(unicode.name_key(name)))
}

pub fn set_interval(edit plan: Plan, loop_id: Id, interval: Minutes) {
  if edit plan.loops.first_where(it => it.id == loop_id) is some(rota) { rota.interval = interval }
}

// With none, the walk is no longer timed.
pub fn time_walk(edit plan: Plan, from: Site, to: Site, minutes: Minutes?) {
  if minutes == plan.timed_walk(from, to) { return }
  plan.walks.retain(walk => not walk.joins(from, to))
  if minutes is some(timed) { plan.walks.push(TimedWalk { from, to, minutes: timed }) }
}
