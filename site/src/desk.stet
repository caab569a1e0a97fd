// The plan that's being worked on, with its history, and the day as it's planned.
import storage
import extra/undo
import ./day { Day }
import ./findings { findings_of }
import ./plan as plans { Plan }
import ./plan_file { read_kept_plan }
import ./sample { sample_plan }
import ./trial_state

pub var history = undo.History<Plan>.new()

live saved =
  storage.slot("plan", sample_plan(), from_text: read_kept_plan, on.outside_change: catch_up())

pub live plan = @saved.value
pub live is_unreadable = @saved.is_unreadable
pub live planned = Day(@plan)
pub live found_in_plan = findings_of(@planned)

// Makes a change as one step of the history, and saves it.
pub fn change(make_change: fn(edit Plan)) {
  var next = copy @plan
  make_change(edit next)
  if next == @plan { return }
  @history.record(@plan)
  trial_state.follow_edit(next)
  @saved.set(next)
}

// The history doesn't outlast the page, so set the plan that's there aside on the shelf first.
pub fn replace_plan(next: Plan) {
  trial_state.end()
  change(it => it = copy next)
}

pub fn step_back() {
  var next = copy @plan
  if @history.undo(edit next) { restore(next) }
}

pub fn step_forward() {
  var next = copy @plan
  if @history.redo(edit next) { restore(next) }
}

fn restore(next: Plan) {
  trial_state.trim_to(next)
  @saved.set(next)
}

// Another tab has changed the plan, and an Undo here would wipe that out.
fn catch_up() {
  @history.clear()
  trial_state.trim_to(@plan)
}
