// Where each guard's minutes go.
import fields
import extra/data_table
import ./clock { length_label }
import ./day { Day }
import ./desk
import ./shifts { breaks, stints, tally }
import ./trial_state

// `rest_lost` compares the day with the one that was planned.
data Totals {
  id: Int,
  name: Text,
  watching: Int,
  walking: Int,
  resting: Int,
  rest_lost: Int?,
  shift: Int,
  longest_turn: Int?,
  shortest_break: Int?,
}

Totals is fields.Fields

fn totals_of(day: Day, planned: Day) -> List<Totals> {
  var rows = List<Totals>()
  for at, guard in day.plan.guards {
    if not day.plan.works_today(guard) { continue }
    sum = tally(day, at)
    lost = tally(planned, at).resting - sum.resting
    turns = stints(day, at).filter(stint => stint.value is :watching(_))
    rows.push(Totals {
      id: guard.id,
      name: guard.name,
      watching: sum.watching,
      walking: sum.walking,
      resting: sum.resting,
      rest_lost: if lost > 0 { some(lost) } else { none },
      shift: sum.watching + sum.walking + sum.resting,
      longest_turn: turns.map(turn => turn.span.minutes()).max(),
      shortest_break: breaks(day, at).map(span => span.minutes()).min(),
    })
  }

  rows
}

pub view TotalsTable() {
  live columns = [
    data_table.column("name", "Guard"),
    data_table.column("watching", "Watching"),
    data_table.column("walking", "Walking"),
    data_table.column("resting", "Resting"),
    data_table.column("shift", "Shift"),
    data_table.column("longest_turn", "Longest turn"),
    data_table.column("shortest_break", "Shortest break", width: 136),
    data_table.column("rest_lost", "Rest lost", hidden: trial_state.trial.is_calm()),
  ]
  live rows = totals_of(trial_state.played, desk.planned)
  live table = data_table.table(@rows, row => "{row.id}", @columns, is_paged: false)

  <section class="panel totals">
    <h2>"Where the minutes go"</h2>
    <data_table.Table
      table={@table}
      label="Minutes of each guard"
      empty={
        if desk.plan.has_guards_in_loops() {
          "No guard in a loop works while the beach is open."
        } else {
          "No guard is in a loop yet."
        }
      }
    >
      view cell(row, field) { <Cell row={row} field={field}/> }
    </data_table.Table>
  </section>
}

view Cell(row: Totals, field: Str) {
  match field {
    "watching" => <Length minutes={row.watching}/>
    "walking" => <Length minutes={row.walking}/>
    "resting" => <Length minutes={row.resting}/>
    "rest_lost" => <Length minutes={row.rest_lost} is_flawed={row.rest_lost is not none}/>
    "shift" => <Length minutes={row.shift}/>
    "longest_turn" => {
      is_over = row.longest_turn is some(most) and most > desk.plan.longest_turn
      <Length minutes={row.longest_turn} is_flawed={is_over}/>
    }
    "shortest_break" => {
      is_under = row.shortest_break is some(least) and least < desk.plan.shortest_break
      <Length minutes={row.shortest_break} is_flawed={is_under}/>
    }
    else => "{row.name}"
  }
}

view Length(minutes: Int?, is_flawed: Bool = false) {
  <span class.danger={is_flawed}>{minutes.map(length_label) else "–"}</span>
}
