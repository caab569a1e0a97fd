// When a guard is on shift, and when they're due off.
import ./plan { Guard, Id, Plan }
import ./post { Post }
import ./trial { Trial }

// The guard is in a loop and within their hours, and isn't pulled.
pub fn is_rostered(plan: Plan, trial: Trial, guard: Guard, minute: Int) -> Bool {
  spec own = plan.hours_of(guard)
  claim result
    == (guard.loop_id is not none
      and own.start <= minute < own.end
      and not trial.pulls(guard, minute))

  guard.loop_id is not none and plan.hours_of(guard).has(minute) and not trial.pulls(guard, minute)
}

// Past their end, a guard stays on until they reach the station. One who leaves on time goes from
// wherever they are, but no end of a shift may empty a chair, so there they wait to be relieved.
// `was` is their last minute's post, and `is_relieved` says that someone takes their chair now.
pub fn is_on_shift(
  plan: Plan,
  trial: Trial,
  guard: Guard,
  was: Post,
  minute: Int,
  is_relieved: Bool = false,
) -> Bool {
  spec wants_to_go = guard.leaves_on_time and plan.hours_of(guard).end <= minute
  claim result == match was {
    :off_shift | :resting(_) => is_rostered(plan, trial, guard, minute)
    :walking(_) if wants_to_go => false
    :watching(_) if wants_to_go and is_relieved => false
    :walking(walk) if walk.to == :station and minute >= walk.arrives =>
      is_rostered(plan, trial, guard, minute)
    else => not trial.pulls(guard, minute)
  }

  is_free = is_relieved or was is not :watching(_)
  if guard.leaves_on_time and is_free and minute >= plan.hours_of(guard).end { return false }

  is_out = was is :watching(_) | :walking(_) and not was.has_reached(:station, minute)
  if is_out { not trial.pulls(guard, minute) } else { is_rostered(plan, trial, guard, minute) }
}

// `before` has the last minute's posts. Water comes first, so an empty chair keeps everyone on.
pub fn is_due_off(plan: Plan, guard: Guard, before: [Post], minute: Int) -> Bool {
  claim result
    == (plan.hours_of(guard).end != plan.hours.end
      and plan.hours_of(guard).end - minute <= plan.handover
      and every tower in plan.towers {
        if tower.loop_id == guard.loop_id { before.has(:watching(tower.id)) }
      })

  end = plan.hours_of(guard).end
  end < plan.hours.end
    and minute >= end - plan.handover
    and not has_empty_chair(plan, guard.loop_id, before)
}

fn has_empty_chair(plan: Plan, loop_id: Id?, posts: [Post]) -> Bool {
  plan.towers.any(tower => tower.loop_id == loop_id and not posts.has(:watching(tower.id)))
}

// Whether the station may send the guard out, if they're resting there.
pub fn can_be_sent(plan: Plan, trial: Trial, guard: Guard, before: [Post], minute: Int) -> Bool {
  claim result
    == if is_due_off(plan, guard, before, minute) {
      false
    } else {
      is_on_shift(plan, trial, guard, :resting(minute), minute)
    }

  is_rostered(plan, trial, guard, minute) and not is_due_off(plan, guard, before, minute)
}
