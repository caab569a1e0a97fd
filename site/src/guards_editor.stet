// The crew, with who's a rookie and what each is qualified for.
import extra/data_table
import ./controls { AddButton, LoopField, NameField, QualificationsField, RemoveButton }
import ./desk
import ./edits
import ./plan { Guard }

pub view GuardsEditor() {
  live columns = [
    data_table.column("name", "Name", sortable: false, width: 230),
    data_table.column("is_rookie", "Rookie", sortable: false, width: 90),
    data_table.column("holds", "Qualifications", cell_class: "wrap", has_data: false),
    data_table.column("loop", "Loop", width: 180, has_data: false),
    data_table.actions_column("Remove"),
  ]
  live table = data_table.table(desk.plan.guards, guard => "{guard.id}", @columns, is_paged: false)

  <section class="panel editor-table">
    <header class="row">
      <h2>"Guards"</h2>
      <span class="end"><AddButton label="Add a guard" add={edits.add_guard}/></span>
    </header>
    <p class="hint">
      "A rookie in a chair is alone unless an experienced guard is watching some of the same water."
    </p>
    <data_table.Table table={@table} label="Guards" empty="There are no guards yet.">
      view cell(guard, field) { <Cell guard={guard} field={field}/> }
    </data_table.Table>
  </section>
}

view Cell(guard: Guard, field: Str) {
  match field {
    "name" => <NameField id={guard.id} name={guard.name}/>
    "is_rookie" => <input
      type="checkbox"
      aria-label="{guard.name} is a rookie"
      checked={guard.is_rookie}
      on.change={desk.change(it => edits.set_rookie(edit it, guard.id, checked))}
    />
    "holds" => <QualificationsField
      id={guard.id}
      label="Qualifications of {guard.name}"
      chosen={guard.qualifications}
    />
    "loop" => <LoopField
      id={guard.id}
      name={guard.name}
      loop_id={guard.loop_id}
      without="Off today"
    />
    else => <RemoveButton id={guard.id} name={guard.name}/>
  }
}
