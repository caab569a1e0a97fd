// A plan, played out minute by minute. All that the page shows is read from a Day.
import ./call_out { is_called_out, last_relief, someone_is_next, tick_after }
import ./dispatch { Dispatcher }
import ./duty { is_due_off, is_rostered }
import ./plan { Id, Loop, Plan }
import ./post { Post }
import ./relief { fills_shifts, is_on_foot, is_prompt, keeps_to_loops, next_posts, opening_posts }
import ./relief {
  heads_the_right_way, leaves_station, openers, opens_in_order, shares_no_chair,
  staffed_chairs_open, starts_shifts, waits_for_relief,
}
import ./trial { Trial }

// A frame has every guard's post in one minute, and there's one for each minute from opening.
pub type Day {
  pub readonly plan: Plan,
  pub readonly trial: Trial,
  pub readonly frames: List<List<Post>>,
}
  claim @frames.size == @plan.hours.end - @plan.hours.start
  claim keeps_the_rules(@plan, @trial, @frames)
  claim keeps_the_clock(@plan, @trial, @frames)
  claim starts_shifts(@plan, @trial, @frames[0])
  claim every post in @frames[0] { post is not :walking(_) }
  claim if @plan.has_distinct_ids() { opens_in_order(@plan, @frames[0]) }

spec fn keeps_the_rules(plan: Plan, trial: Trial, frames: [List<Post>]) -> Bool {
  frames.size <= plan.hours.end - plan.hours.start and every at, posts in frames {
    minute = plan.hours.start + at
    shares_no_chair(posts)
      and keeps_to_loops(plan, posts)
      and if at > 0 {
        fills_shifts(plan, trial, frames[at - 1], posts, minute)
          and waits_for_relief(frames[at - 1], posts, minute)
          and heads_the_right_way(plan, frames[at - 1], posts, minute)
          and is_prompt(frames[at - 1], posts, minute)
          and every i, was in frames[at - 1] { is_on_foot(plan, trial, minute, was, posts[i]) }
      }
  }
}

// A guard leaves the station exactly when they're called out.
spec fn keeps_the_clock(plan: Plan, trial: Trial, frames: [List<Post>]) -> Bool {
  every at in 1..frames.size {
    frames[at].size == frames[at - 1].size and every i, was in frames[at - 1] {
      leaves_station(was, frames[at][i]) == is_called_out(plan, trial, frames[..at], i)
    }
  }
}

pub fn Day.new(plan: Plan, trial: Trial = Trial {}) -> Day {
  claim result.plan == plan and result.trial == trial

  var dispatcher = Dispatcher(plan)
  var frames: List<List<Post>> = [opening_posts(plan, trial)]
  for minute in plan.hours.start + 1..plan.hours.end {
    // Each new frame keeps the rules with the one before it, so the whole day does.
    invariant frames.size == minute - plan.hours.start and keeps_the_rules(plan, trial, frames)
    invariant keeps_the_clock(plan, trial, frames) and dispatcher.follows(plan, frames)

    before = frames[frames.size - 1]
    sent = dispatcher.send(plan, trial, before, minute)
    frames.push(next_posts(plan, trial, before, minute, sent))
  }

  Day { plan, trial, frames }
}

pub fn Day.posts_at(self, minute: Int) -> read List<Post> { @frames[minute - @plan.hours.start] }

// The harm that the relief rule is there to prevent. However slow the walks are, a chair that's
// taken at opening is never empty, unless a guard is pulled away.
pub proof fn chairs_stay_taken(day: Day, tower: Id, at: Int) {
  require day.trial.pull is none and 0 <= at < day.frames.size
  require day.frames[0].has(:watching(tower))
  claim day.frames[at].has(:watching(tower))

  if at > 0 { chairs_stay_taken(day, tower, at - 1) }
}

// No end of a shift empties a chair, even during a trial. Only a pull of the guard in it can.
pub proof fn only_a_pull_empties_a_chair(day: Day, guard: Int, tower: Id, at: Int) {
  require 0 <= guard < day.plan.guards.size and 0 < at < day.frames.size
  require day.frames[at - 1][guard] == :watching(tower) and not day.frames[at].has(:watching(tower))
  claim day.trial.pulls(day.plan.guards[guard], day.plan.hours.start + at)
}

// With an opener for each of a loop's towers and nobody pulled, none of its chairs is ever empty.
pub proof fn staffed_chairs_stay_taken(day: Day, tower: Int, at: Int) {
  require day.plan.has_distinct_ids() and day.trial.pull is none
  require 0 <= tower < day.plan.towers.size and 0 <= at < day.frames.size

  spec loop_id = day.plan.towers[tower].loop_id

  require loop_id is not none
  require openers(day.plan, loop_id, day.plan.guards.size)
    >= day.plan.towers.count(it => it.loop_id == loop_id)

  claim day.frames[at].has(:watching(day.plan.towers[tower].id))

  staffed_chairs_open(day.plan, day.frames[0], tower)
  chairs_stay_taken(day, day.plan.towers[tower].id, at)
}

// The harm that the clock is there to prevent: that nobody is ever relieved. At each of a loop's
// intervals, one of its guards sets off if any is at the station and isn't due off.
pub proof fn reliefs_set_off(day: Day, rota: Loop, at: Int, spare: Int) {
  require day.plan.loops.has(rota) and any tower in day.plan.towers { tower.loop_id == rota.id }
  require 0 < at < day.frames.size and at % rota.interval == 0
  require 0 <= spare < day.plan.guards.size and day.plan.guards[spare].loop_id == rota.id
  require day.frames[at - 1][spare] is :resting(_) and day.frames[at][spare] != :off_shift
  require not is_due_off(
    day.plan,
    day.plan.guards[spare],
    day.frames[at - 1],
    day.plan.hours.start + at,
  )
  claim any i, guard in day.plan.guards {
    guard.loop_id == rota.id and leaves_station(day.frames[at - 1][i], day.frames[at][i])
  }

  prove at >= tick_after(rota, last_relief(day.plan, rota.id, day.frames[..at]))

  someone_is_next(day.plan, day.trial, day.frames[at - 1], day.plan.hours.start + at, spare)
}

// Nobody is there before their start, or on a day that they're off.
pub proof fn nobody_comes_early(day: Day, guard: Int, at: Int) {
  require 0 <= guard < day.plan.guards.size and 0 <= at < day.frames.size
  require day.frames[at][guard] != :off_shift
  claim day.plan.works_today(day.plan.guards[guard])
  claim if day.plan.guards[guard].hours.start is some(start) { day.plan.hours.start + at >= start }

  if at > 0 and day.frames[at - 1][guard] != :off_shift { nobody_comes_early(day, guard, at - 1) }
}

// Nobody is missing during their hours, unless they're pulled.
pub proof fn nobody_leaves_early(day: Day, guard: Int, at: Int) {
  require 0 <= guard < day.plan.guards.size and 0 <= at < day.frames.size
  require is_rostered(day.plan, day.trial, day.plan.guards[guard], day.plan.hours.start + at)
  claim day.frames[at][guard] != :off_shift
}

// Whoever is gone in their hours' last minute or later, at home or pulled, never comes back.
pub proof fn nobody_comes_back(day: Day, guard: Int, gone: Int, at: Int) {
  require 0 <= guard < day.plan.guards.size and 0 <= gone <= at < day.frames.size
  require day.plan.hours.start + gone + 1 >= day.plan.hours_of(day.plan.guards[guard]).end
  require day.frames[gone][guard] == :off_shift
  claim day.frames[at][guard] == :off_shift

  if at > gone { nobody_comes_back(day, guard, gone, at - 1) }
}

// The harm that the tick is there to prevent. From their end on, a guard who leaves on time is
// there only if they're still in the same chair, and nobody who's on shift has walked to it.
pub proof fn only_a_chair_holds_a_ticked_guard(day: Day, guard: Int, at: Int) {
  require 0 <= guard < day.plan.guards.size and 0 <= at < day.frames.size

  spec person = day.plan.guards[guard]
  spec minute = day.plan.hours.start + at

  require person.leaves_on_time and person.hours.end is some(end) and minute >= end
  require day.frames[at][guard] != :off_shift

  claim at > 0 and day.frames[at][guard] == day.frames[at - 1][guard]
  claim day.frames[at][guard] is :watching(tower) and every other, was in day.frames[at - 1] {
    if was is :walking(walk) and walk.to == :tower(tower) and walk.arrives <= minute {
      day.frames[at][other] == :off_shift
    }
  }
}

// A guard who works from opening to closing is never due off, whatever the handover, and is there
// unless they're pulled.
pub proof fn whole_days_have_no_handover(day: Day, guard: Int, at: Int, before: [Post]) {
  require 0 <= guard < day.plan.guards.size and 0 <= at < day.frames.size

  spec person = day.plan.guards[guard]
  spec minute = day.plan.hours.start + at

  require person.loop_id is not none and day.plan.hours_of(person) == day.plan.hours

  claim not is_due_off(day.plan, person, before, minute)
  claim (day.frames[at][guard] == :off_shift) == day.trial.pulls(person, minute)
}
