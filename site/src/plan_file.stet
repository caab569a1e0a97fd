// Reads a plan that was saved, in the browser or in a file. Someone may have edited it by hand.
import json
import ./edits { ids_in }
import ./plan { Id, Plan, Site }

pub fn read_plan(text: Str) -> Plan? {
  claim if result is some(opened) { opened.has_distinct_ids() }

  saved = try json.try_decode<Plan>(text)
  if is_coherent(saved) { saved } else { none }
}

// No two things share an id, and everything that's mentioned exists.
fn is_coherent(plan: Plan) -> Bool {
  ids = ids_in(plan)
  Set.of(ids).size == ids.size
    and plan.guards.all(guard => has_loop(plan, guard.loop_id))
    and plan.towers.all(tower => has_loop(plan, tower.loop_id))
    and plan.towers.all(tower => tower.sees.all(id => plan.stretches.any(it => it.id == id)))
    and plan.walks.all(walk => has_site(plan, walk.from) and has_site(plan, walk.to))
}

fn has_loop(plan: Plan, id: Id?) -> Bool { id is none or plan.loops.any(it => it.id == id) }

fn has_site(plan: Plan, site: Site) -> Bool {
  site == :station or plan.towers.any(it => site == :tower(it.id))
}
