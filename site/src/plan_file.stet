// Reads a plan that was saved, in the browser or in a file. Someone may have edited it by hand.
import json
import ./edits { ids_in, respell_qualifications }
import ./plan { Id, Plan, Site }

// Reads a file, and refuses it if that would mean skipping a name or making up a part.
pub fn read_plan(text: Str) -> Plan? {
  claim if result is some(opened) { opened.has_distinct_ids() }

  if not is_whole(text) { return none }
  opened = json.decode_strict<Plan>(text) catch _ { return none }
  admitted(opened)
}

// Reads what's kept in the browser. That skips unknown names, so that it survives a rollback.
pub fn read_kept_plan(text: Str) -> Plan? {
  claim if result is some(opened) { opened.has_distinct_ids() }

  if not is_whole(text) { return none }
  admitted(try json.try_decode<Plan>(text))
}

// These fields have defaults, but the page has always saved them, so a plan without one is damaged.
// Those that were added later aren't among them, and nor is `loop_id`, which is left out for none.
fn is_whole(text: Str) -> Bool {
  saved = json.parse(text) catch _ { return false }
  has_fields(saved.root(), ["hours", "longest_turn", "shortest_break", "stretches", "walks"])
    and all_have_fields(saved.at("towers"), ["sees", "needs"])
    and all_have_fields(saved.at("guards"), ["is_rookie", "qualifications"])
    and all_have_fields(saved.at("loops"), ["interval"])
}

fn has_fields(record: json.Node, names: [Str]) -> Bool {
  names.all(name => record.at(name).has_value())
}

fn all_have_fields(list: json.Node, names: [Str]) -> Bool {
  for record in list.as_list() else return false {
    if not has_fields(record, names) { return false }
  }

  true
}

// Holds a plan from outside to what the page's own edits keep true.
fn admitted(take plan: Plan) -> Plan? {
  respell_qualifications(edit plan)
  if is_coherent(plan) { plan } else { none }
}

// No two things share an id, and everything that's mentioned exists.
fn is_coherent(plan: Plan) -> Bool {
  ids = ids_in(plan)
  Set.of(ids).size == ids.size
    and plan.guards.all(guard => has_loop(plan, guard.loop_id))
    and plan.towers.all(tower => has_loop(plan, tower.loop_id))
    and plan.towers.all(tower => tower.sees.all(id => plan.stretches.any(it => it.id == id)))
    and plan.walks.all(walk => has_site(plan, walk.from) and has_site(plan, walk.to))
}

fn has_loop(plan: Plan, id: Id?) -> Bool { id is none or plan.loops.any(it => it.id == id) }

fn has_site(plan: Plan, site: Site) -> Bool {
  site == :station or plan.towers.any(it => site == :tower(it.id))
}
