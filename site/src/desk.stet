// The plan that's being worked on, and the day that follows from it.
import storage
import extra/undo
import ./day { Day }
import ./findings { findings_of }
import ./plan as plans { Plan }
import ./plan_file { read_kept_plan }
import ./sample { sample_plan }
import ./shifts
import ./trial { Crowds, Pull, Trial }

pub var history = undo.History<Plan>.new()

live saved =
  storage.slot("plan", sample_plan(), from_text: read_kept_plan, on.outside_change: catch_up())

var wanted_trial = Trial {}

// Ids are reused, and other plans have the same ones, so a pull goes by its guard's name too.
var pulled_name: Text? = none

pub live plan = @saved.value
pub live is_unreadable = @saved.is_unreadable
pub live trouble = @wanted_trial.fitted_to(@plan)

// The day as it's planned, and as it goes under the trial.
pub live planned = Day(@plan)
pub live played = Day(@plan, @trouble)
pub live found_in_plan = findings_of(@planned)
pub live found = findings_of(@played)
pub live pulled_in_vain = shifts.pulled_in_vain(@played)

// Makes a change as one step of the history, and saves it.
pub fn change(make_change: fn(edit Plan)) {
  var next = copy @plan
  make_change(edit next)
  if next == @plan { return }
  @history.record(@plan)
  @pulled_name = name_of_pulled(next)  // The change may be a renaming.
  save(next)
}

// The history doesn't outlast the page, so set the plan that's there aside on the shelf first.
pub fn replace_plan(next: Plan) {
  end_trial()
  change(it => it = copy next)
}

fn save(next: Plan) {
  trim_trial(next)
  @saved.set(next)
}

// Another tab has changed the plan, and an Undo here would wipe that out.
fn catch_up() {
  @history.clear()
  trim_trial(@plan)
}

// What has dropped out of the test mustn't come back with a later edit.
fn trim_trial(next: Plan) {
  fitted = @wanted_trial.fitted_to(next)
  if fitted.pull is none or name_of_pulled(next) != @pulled_name { @wanted_trial.pull = none }
  if fitted.crowds is none { @wanted_trial.crowds = none }
}

fn name_of_pulled(roster: Plan) -> Text? {
  id = try @wanted_trial.pull?.guard_id
  roster.guards.first_where(it => it.id == id)?.name
}

pub fn step_back() {
  var next = copy @plan
  if @history.undo(edit next) { save(next) }
}

pub fn step_forward() {
  var next = copy @plan
  if @history.redo(edit next) { save(next) }
}

pub fn set_pull(take pull: Pull?) {
  @wanted_trial.pull = pull
  @pulled_name = name_of_pulled(@plan)
}

pub fn set_crowds(take crowds: Crowds?) { @wanted_trial.crowds = crowds }

pub fn end_trial() { @wanted_trial = Trial {} }
