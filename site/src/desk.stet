// The plan that's being worked on, and the day that follows from it.
import storage
import ./day { Day }
import ./findings { findings_of }
import ./sample { sample_plan }
import ./trial { Crowds, Pull, Trial }

live saved = storage.slot("plan", sample_plan())

var wanted_trial = Trial {}

pub live plan = @saved.value
pub live trouble = @wanted_trial.fitted_to(@plan)

// The day as it's planned, and as it goes under the trial.
pub live planned = Day(@plan)
pub live played = Day(@plan, @trouble)
pub live found_in_plan = findings_of(@planned)
pub live found = findings_of(@played)

pub fn set_pull(take pull: Pull?) { @wanted_trial.pull = pull }

pub fn set_crowds(take crowds: Crowds?) { @wanted_trial.crowds = crowds }

pub fn end_trial() { @wanted_trial = Trial {} }
