// When a guard is on shift.
import ./plan { Guard, Plan }
import ./post { Post }
import ./trial { Trial }

// The guard is in a loop and within their hours, and isn't pulled.
pub fn is_rostered(plan: Plan, trial: Trial, guard: Guard, minute: Int) -> Bool {
  spec own = plan.hours_of(guard)
  claim result
    == (guard.loop_id is not none and own.start <= minute < own.end and not trial.pulls(guard, minute))

  guard.loop_id is not none and plan.hours_of(guard).has(minute) and not trial.pulls(guard, minute)
}

// Past their end, a guard stays on until they reach the station. `was` is their last minute's post.
pub fn is_on_shift(plan: Plan, trial: Trial, guard: Guard, was: Post, minute: Int) -> Bool {
  claim result == match was {
    :off_shift | :resting(_) => is_rostered(plan, trial, guard, minute)
    :walking(walk) if walk.to == :station and minute >= walk.arrives =>
      is_rostered(plan, trial, guard, minute)
    else => not trial.pulls(guard, minute)
  }

  is_out = was is :watching(_) | :walking(_) and not was.has_reached(:station, minute)
  if is_out { not trial.pulls(guard, minute) } else { is_rostered(plan, trial, guard, minute) }
}
