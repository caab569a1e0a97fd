// The pull and the crowds that have been asked for, and the day as it goes under them.
import ./day { Day }
import ./desk
import ./findings { findings_of }
import ./plan { Plan }
import ./shifts
import ./trial as trials { Crowds, Pull, Trial }

// Ids are reused, and other plans have the same ones, so a pull goes by its guard's name too.
data NamedPull { pull: Pull, guard_name: Text? }

fn NamedPull.new(pull: Pull, plan: Plan) -> NamedPull {
  NamedPull { pull, guard_name: plan.guards.first_where(it => it.id == pull.guard_id)?.name }
}

var wanted_pull: NamedPull? = none
var wanted_crowds: Crowds? = none
live wanted = Trial { pull: @wanted_pull?.pull, crowds: @wanted_crowds }

pub live trial = @wanted.fitted_to(desk.plan)

// With no pull and no crowds, these are the same as the plan's.
pub live played = Day(desk.plan, @trial)
pub live found_in_trial = findings_of(@played)

pub live pulled_in_vain = shifts.pulled_in_vain(@played)

pub fn set_pull(pull: Pull?) { @wanted_pull = pull.map(it => NamedPull(it, desk.plan)) }

pub fn set_crowds(take crowds: Crowds?) { @wanted_crowds = crowds }

pub fn end() {
  @wanted_pull = none
  @wanted_crowds = none
}

// An edit in this tab may rename the pulled guard, who's still the same person.
pub fn follow_edit(next: Plan) {
  @wanted_pull = @wanted_pull.map(it => NamedPull(it.pull, next))
  trim_to(next)
}

// What has dropped out of the trial mustn't come back with a later edit.
pub fn trim_to(next: Plan) {
  fitted = @wanted.fitted_to(next)
  is_stranger = @wanted_pull is some(named) and named != NamedPull(named.pull, next)
  if fitted.pull is none or is_stranger { @wanted_pull = none }
  if fitted.crowds is none { @wanted_crowds = none }
}
