// The plans that others have replaced, which are kept in the browser.
import json { Json }
import storage
import ./desk
import ./plan { Plan }
import ./plan_file { read_kept_plan }
import ./sample { blank_plan, sample_plan }

// The browser has little room, and the plan that's being worked on mustn't be crowded out.
pub const shelf_size = 10

// Each plan is kept as its own text, so that one that can't be read doesn't take the rest with it.
pub data Shelf { texts: List<Text> = [] }
pub Shelf is Json

fn Shelf.add(edit self, plan: Plan) {
  // An older version may have written the same plan as another text.
  @texts.retain(text => read_kept_plan(text) != plan)
  @texts.insert(0, json.encode(plan))
  @texts.truncate(shelf_size)
}

// The latest comes first.
pub fn Shelf.plans(self) -> List<Plan> { @texts.filter_map(read_kept_plan) }

const shelf_key = "earlier plans"
live shelved = storage.slot(shelf_key, Shelf {})

pub live earlier_plans = @shelved.value.plans().filter(it => it != desk.plan)

// Gives whether the plan can be had again after a reload. This writes past the slot, which would go
// on showing a change that it had failed to save, and stop following other tabs.
pub fn set_aside(replaced: Plan) -> Bool {
  if is_built_in(replaced) { return true }
  @shelved.read_again()
  if @shelved.is_unreadable {
    is_moved = Storage.set(:local, "{shelf_key}.unread", Storage.get(:local, shelf_key))
    if not is_moved { return false }
  }

  var shelf = copy @shelved.value
  shelf.add(replaced)
  Storage.set(:local, shelf_key, json.encode(shelf)) or @shelved.value.plans().has(replaced)
}

// These two can be had at any time, so they don't push out anyone's work.
fn is_built_in(plan: Plan) -> Bool { plan == sample_plan() or plan == blank_plan() }
