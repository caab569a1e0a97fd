// What a loop's numbers come to, on a day with no delays.
import ./plan { Loop, Plan }

// A break's length is worked out only if all of the loop's guards work the whole day. `lap` and
// `rest` are in minutes.
pub type Outlook =
  | no_towers
  | staggered(lap: Int)
  | short_of(guards: Int)
  | no_break(lap: Int)
  | breaks(lap: Int, rest: Int)

pub fn outlook_of(plan: Plan, rota: Loop) -> Outlook {
  towers = plan.towers_in(rota.id).size
  if towers == 0 { return :no_towers }

  lap = plan.lap_minutes(rota.id)
  crew = plan.guards_in(rota.id).filter(guard => plan.works_today(guard))
  if crew.any(guard => plan.hours_of(guard) != plan.hours) { return :staggered(lap) }

  spare = crew.size - towers
  if spare <= 0 { return :short_of(1 - spare) }

  // Each spare guard adds an interval to everyone's time out of the chair, and the lap comes out
  // of that.
  rest = spare * rota.interval - lap
  if rest < 1 { :no_break(lap) } else { :breaks(lap, rest) }
}
