// When the station sends a resting guard out to begin a round of reliefs, and whom it sends.
import ./plan { Id, Loop, Plan }
import ./post { Post }
import ./trial { Trial }

// `due` has the time of each loop's next relief.
pub type Dispatcher { due: List<Int> }

pub fn Dispatcher.new(plan: Plan) -> Dispatcher {
  Dispatcher { due: plan.loops.map(rota => plan.hours.start + rota.interval) }
}

// Returns the positions of the guards who set off. A relief that's due waits until someone is back
// at the station. The one after it is still due on time, which is how a delay eats into a break.
pub fn Dispatcher.send(
  edit self,
  plan: Plan,
  trial: Trial,
  posts: [Post],
  minute: Int,
) -> List<Int> {
  var sent = List<Int>()
  for at, rota in plan.loops {
    if minute < @due[at] and not needs_cover(plan, rota.id, posts) { continue }
    sent.push(longest_rested(plan, trial, rota.id, posts, minute) else continue)
    @due[at] = next_due(plan, rota, minute)
  }

  sent
}

fn next_due(plan: Plan, rota: Loop, minute: Int) -> Int {
  minute + rota.interval - (minute - plan.hours.start) % rota.interval
}

// Whether a chair is empty with no relief coming round to it. That doesn't wait for the clock.
fn needs_cover(plan: Plan, loop_id: Id, posts: [Post]) -> Bool {
  for tower in plan.towers {
    if tower.loop_id != loop_id { continue }
    if posts.any(post => post is :walking(walk) and walk.to == :tower(tower.id)) { return false }
    if not posts.has(:watching(tower.id)) { return true }
  }

  false
}

fn longest_rested(plan: Plan, trial: Trial, loop_id: Id, posts: [Post], minute: Int) -> Int? {
  if plan.stop_after(loop_id, :station) == :station { return none }

  var rested = List<(Int, Int)>()
  for at, guard in plan.guards {
    if guard.loop_id != loop_id or not trial.is_on_shift(guard, minute) { continue }
    if posts[at] is :resting(since) { rested.push((since, at)) }
  }

  rested.min()?.1
}
