// The plan that's being worked on, and the day that follows from it.
import storage
import ./day { Day }
import ./findings { findings_of }
import ./sample { sample_plan }

live saved = storage.slot("plan", sample_plan())

pub live plan = @saved.value
pub live played = Day(@plan)
pub live found = findings_of(@played)
