// The plans that others have replaced.
import json { Json }
import ./plan { Plan }
import ./plan_file { read_kept_plan }
import ./sample { blank_plan, sample_plan }

// The browser has little room, and the plan that's being worked on mustn't be crowded out.
pub const shelf_size = 10

// Each plan is kept as its own text, so that one that can't be read doesn't take the rest with it.
pub data Shelf { texts: List<Text> = [] }
pub Shelf is Json

// These two can be had at any time, so they don't push out anyone's work.
pub fn is_built_in(plan: Plan) -> Bool { plan == sample_plan() or plan == blank_plan() }

pub fn Shelf.add(edit self, plan: Plan) {
  if is_built_in(plan) { return }

  // An older version may have written the same plan as another text.
  @texts.retain(text => read_kept_plan(text) != plan)
  @texts.insert(0, json.encode(plan))
  @texts.truncate(shelf_size)
}

// The latest comes first.
pub fn Shelf.plans(self) -> List<Plan> { @texts.filter_map(read_kept_plan) }
