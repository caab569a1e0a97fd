// Changes to a plan. Whatever is removed takes every mention of it along.
import unicode
import ./plan { Id, Loop, Minutes, Plan, Site, TimedWalk }

pub fn ids_in(plan: Plan) -> List<Id> {
  plan.stretches.map(it => it.id)
    + plan.towers.map(it => it.id)
    + plan.guards.map(it => it.id)
    + plan.loops.map(it => it.id)
}

fn unused_id(plan: Plan) -> Id {
  used = Set.of(ids_in(plan))
  var id = 1
  while used.has(id) { id += 1 }
  id
}

// Such as "Loop 3", counting on from how many there are.
fn unused_name(kind: Str, names: [Text]) -> Text {
  var number = names.size + 1
  while names.has("{kind} {number}") { number += 1 }
  "{kind} {number}"
}

// A blank name is turned down, since nothing could be told apart by it.
pub fn rename(edit plan: Plan, id: Id, typed: Str) {
  name = unicode.trim(typed)
  if name.is_empty() { return }
  if edit plan.stretches.first_where(it => it.id == id) is some(stretch) { stretch.name = name }
  if edit plan.towers.first_where(it => it.id == id) is some(tower) { tower.name = name }
  if edit plan.guards.first_where(it => it.id == id) is some(guard) { guard.name = name }
  if edit plan.loops.first_where(it => it.id == id) is some(rota) { rota.name = name }
}

pub fn add_loop(edit plan: Plan) -> Id {
  id = unused_id(plan)
  plan.loops.push(Loop { id, name: unused_name("Loop", plan.loops.map(it => it.name)) })
  id
}

pub fn remove(edit plan: Plan, id: Id) {
  for edit tower in plan.towers {
    tower.sees.retain(stretch => stretch != id)
    if tower.loop_id == id { tower.loop_id = none }
  }

  for edit guard in plan.guards {
    if guard.loop_id == id { guard.loop_id = none }
  }

  plan.walks.retain(walk => walk.from != :tower(id) and walk.to != :tower(id))
  plan.stretches.retain(it => it.id != id)
  plan.towers.retain(it => it.id != id)
  plan.guards.retain(it => it.id != id)
  plan.loops.retain(it => it.id != id)
}

// Puts a guard or a tower in a loop, or in none.
pub fn assign(edit plan: Plan, id: Id, loop_id: Id?) {
  if edit plan.towers.first_where(it => it.id == id) is some(tower) { tower.loop_id = loop_id }
  if edit plan.guards.first_where(it => it.id == id) is some(guard) { guard.loop_id = loop_id }
}

pub fn set_interval(edit plan: Plan, loop_id: Id, interval: Minutes) {
  if edit plan.loops.first_where(it => it.id == loop_id) is some(rota) { rota.interval = interval }
}

// With none, the walk is no longer timed.
pub fn time_walk(edit plan: Plan, from: Site, to: Site, minutes: Minutes?) {
  if minutes == plan.timed_walk(from, to) { return }
  plan.walks.retain(walk => not walk.joins(from, to))
  if minutes is some(timed) { plan.walks.push(TimedWalk { from, to, minutes: timed }) }
}
