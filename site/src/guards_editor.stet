// The crew, with their hours, who's a rookie and what each is qualified for.
import extra/data_table
import ./clock { minutes_in_a_day }
import ./controls {
  AddButton, LoopField, NameField, QualificationsField, RemoveButton, TimeOptions,
}
import ./desk
import ./edits
import ./plan { Guard, OwnHours }

pub view GuardsEditor() {
  live columns = [
    data_table.column("name", "Name", sortable: false, width: 180),
    data_table.column("is_rookie", "Rookie", sortable: false, width: 72),
    data_table.column("holds", "Qualifications", cell_class: "wrap", has_data: false),
    data_table.column("loop", "Loop", width: 160, has_data: false),
    data_table.column("starts", "Starts", width: 130, has_data: false),
    data_table.column("ends", "Ends", width: 130, has_data: false),
    data_table.column("leaves_on_time", "Leaves on time", sortable: false, width: 76),
    data_table.actions_column("Remove"),
  ]
  live table = data_table.table(desk.plan.guards, guard => "{guard.id}", @columns, is_paged: false)

  <section class="panel editor-table guards-table">
    <header class="row">
      <h2>"Guards"</h2>
      <span class="end"><AddButton label="Add a guard" add={edits.add_guard}/></span>
    </header>
    <p class="hint">
      "A rookie in a chair is alone unless an experienced guard is watching some of the same water."
    </p>
    <data_table.Table table={@table} label="Guards" empty="There are no guards yet.">
      view cell(guard, field) { <Cell guard={guard} field={field}/> }
    </data_table.Table>
  </section>
}

view Cell(guard: Guard, field: Str) {
  match field {
    "name" => <NameField id={guard.id} name={guard.name}/>
    "is_rookie" => <input
      type="checkbox"
      aria-label="{guard.name} is a rookie"
      checked={guard.is_rookie}
      on.change={desk.change(it => edits.set_rookie(edit it, guard.id, checked))}
    />
    "holds" => <QualificationsField
      id={guard.id}
      label="Qualifications of {guard.name}"
      chosen={guard.qualifications}
    />
    "loop" => <LoopField
      id={guard.id}
      name={guard.name}
      loop_id={guard.loop_id}
      without="Off today"
    />
    "starts" => <StartField guard={guard}/>
    "ends" => <EndField guard={guard}/>
    "leaves_on_time" => <input
      type="checkbox"
      aria-label="{guard.name} leaves on time"
      checked={guard.leaves_on_time}
      on.change={desk.change(it => edits.set_leaves_on_time(edit it, guard.id, checked))}
    />
    else => <RemoveButton id={guard.id} name={guard.name}/>
  }
}

// Only the times that are allowed are offered, so a guard can't end before they start.
view StartField(guard: Guard) {
  fn pick(start: Int?) {
    desk.change(it => edits.set_hours(edit it, guard.id, OwnHours { ..guard.hours, start }))
  }

  <select aria-label="{guard.name} starts" value={guard.hours.start} on.change={pick(value)}>
    <option value="">"Opening"</option>
    <TimeOptions
      earliest={0}
      latest={(guard.hours.end else minutes_in_a_day) - 1}
      chosen={guard.hours.start}
    />
  </select>
}

view EndField(guard: Guard) {
  fn pick(end: Int?) {
    desk.change(it => edits.set_hours(edit it, guard.id, OwnHours { ..guard.hours, end }))
  }

  <select aria-label="{guard.name} ends" value={guard.hours.end} on.change={pick(value)}>
    <option value="">"Closing"</option>
    <TimeOptions
      earliest={(guard.hours.start else 0) + 1}
      latest={minutes_in_a_day}
      chosen={guard.hours.end}
    />
  </select>
}
