// A slow, plain model of one loop's day, which shares no code with `day`. It's told from the
// chairs' side, with a queue and countdowns in place of posts. Its minutes count from opening, and
// it knows guards and towers by their positions.

// The minutes from `from` up to `until`. There may be none.
pub data Period { from: Int = 0, until: Int = 0 }

// `walk_there` is from the tower before, or for the first tower, from the station.
pub data ModelTower { walk_there: Int, walk_to_station: Int }

pub data ModelGuard { shift: Period, leaves_on_time: Bool = false, pulled: Period = Period {} }

pub data ModelLoop {
  closing: Int,
  interval: Int,
  handover: Int,
  towers: List<ModelTower>,
  guards: List<ModelGuard>,
  crowded: Period,
  crowd_delay: Int,
}

type Goal = chair(Int) | station

data Walker { guard: Int, goal: Goal, minutes_left: Int }

// Where everyone is. The longest-rested guard is at the front of the queue.
data Model {
  rota: ModelLoop,
  chairs: List<Int?>,
  queue: List<Int>,
  walkers: List<Walker> = [],
  is_relief_due: Bool = false,
  minute: Int = 0,
}

// Each minute has a word for each guard: the number of their chair, "walk", "rest" or "off".
pub fn model_day(rota: ModelLoop) -> List<List<Text>> {
  var model = at_opening(rota), minutes = List<List<Text>>()
  for _ in 0..rota.closing {
    model.play_minute()
    minutes.push(crew_of(rota).map(guard => model.word_for(guard)))
  }

  minutes
}

fn crew_of(rota: ModelLoop) -> List<Int> { List.filled_by(rota.guards.size, guard => guard) }

fn Period.has(self, minute: Int) -> Bool { @from <= minute < @until }

// Those who are there at opening take the chairs in order, and the rest of them queue.
fn at_opening(rota: ModelLoop) -> Model {
  openers = crew_of(rota).filter(guard => rota.guards[guard].shift.has(0))
  chairs = List.filled_by(rota.towers.size, at => {
    if at < openers.size { some(openers[at]) } else { none }
  })

  Model { rota, chairs, queue: openers.filter(guard => not chairs.has(guard)) }
}

fn Model.play_minute(edit self) {
  // These two go by where everyone was in the minute before.
  due_off = crew_of(@rota).filter(guard => @is_due_off(guard))
  needs_cover = @needs_cover(due_off)

  @remove_pulled()
  @walk_on()
  @send_relief(due_off, needs_cover)
  for chair in 0..@chairs.size { @relieve(chair, due_off) }
  @join_queue()
  @send_queue_home()
  @minute += 1
}

fn Model.is_due_off(self, guard: Int) -> Bool {
  end = @rota.guards[guard].shift.until
  end < @rota.closing and end - @rota.handover <= @minute and not @chairs.has(none)
}

// A chair is empty or its guard is due off, and nobody is walking to it or to one before it.
fn Model.needs_cover(self, due_off: [Int]) -> Bool {
  gap = @chairs.find_where(sitter => due_off.has(sitter else return true)) else return false
  not @walkers.any(walker => walker.goal is :chair(chair) and chair <= gap)
}

fn Model.is_past_end(self, guard: Int) -> Bool { @minute >= @rota.guards[guard].shift.until }

fn Model.leaves_now(self, guard: Int) -> Bool {
  @rota.guards[guard].leaves_on_time and @is_past_end(guard)
}

fn Model.remove_pulled(edit self) {
  for guard in crew_of(@rota) {
    if not @rota.guards[guard].pulled.has(@minute) { continue }
    @chairs = @chairs.map(sitter => if sitter == guard { none } else { sitter })
    @queue.retain(other => other != guard)
    @walkers.retain(walker => walker.guard != guard)
  }
}

// A walker who leaves on time goes home from wherever they've got to.
fn Model.walk_on(edit self) {
  @walkers = @walkers.filter(walker => not @leaves_now(walker.guard))
  for edit walker in @walkers { walker.minutes_left -= 1 }
}

// A relief stays due until there's someone to send.
fn Model.send_relief(edit self, due_off: [Int], needs_cover: Bool) {
  if @minute == 0 or @chairs.is_empty() { return }
  if @minute % @rota.interval == 0 { @is_relief_due = true }
  if not @is_relief_due and not needs_cover { return }

  place = @queue.find_where(guard => not @is_past_end(guard) and not due_off.has(guard)) else return
  relief = @queue.remove(place)
  @set_off(relief, :chair(0), @rota.towers[0].walk_there)
  @is_relief_due = false
}

// If several have reached the chair, the first in the crew takes it, and the others wait.
fn Model.relieve(edit self, chair: Int, due_off: [Int]) {
  relief = @arrived_at(:chair(chair)).min() else return
  @walkers.retain(walker => walker.guard != relief)
  relieved = replace(edit @chairs[chair], relief) else return
  if @leaves_now(relieved) { return }

  if due_off.has(relieved) or chair == @chairs.size - 1 {
    @set_off(relieved, :station, @rota.towers[chair].walk_to_station)
  } else {
    @set_off(relieved, :chair(chair + 1), @rota.towers[chair + 1].walk_there)
  }
}

// A guard comes to the station from a walk, at their start, or when their pull ends.
fn Model.join_queue(edit self) {
  back = @arrived_at(:station)
  @walkers.retain(walker => not back.has(walker.guard))
  coming = crew_of(@rota).filter(guard => back.has(guard) or @reports_now(guard))
  @queue.append(coming)
}

fn Model.reports_now(self, guard: Int) -> Bool {
  (start, pulled) = (@rota.guards[guard].shift.from, @rota.guards[guard].pulled)
  starts_late = 0 < start == @minute and not pulled.has(@minute)
  returns = pulled.from < pulled.until == @minute and start <= @minute
  starts_late or returns
}

fn Model.send_queue_home(edit self) { @queue = @queue.filter(guard => not @is_past_end(guard)) }

fn Model.set_off(edit self, guard: Int, goal: Goal, minutes: Int) {
  delay = if @rota.crowded.has(@minute) { @rota.crowd_delay } else { 0 }
  @walkers.push(Walker { guard, goal, minutes_left: minutes + delay })
}

fn Model.arrived_at(self, goal: Goal) -> List<Int> {
  @walkers.filter(it => it.goal == goal and it.minutes_left <= 0).map(it => it.guard)
}

fn Model.word_for(self, guard: Int) -> Text {
  if @chairs.find(guard) is some(chair) { return "{chair}" }
  if @queue.has(guard) { return "rest" }
  if @walkers.any(walker => walker.guard == guard) { "walk" } else { "off" }
}
