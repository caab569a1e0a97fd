// The beach itself: its hours and limits, its stretches of water, and what each tower sees.
import extra/data_table
import extra/sortable
import ./beach_map { BeachMap }
import ./clock { Span, minutes_in_a_day }
import ./controls {
  AddButton, FinishTypingBeforeDrag, LoopField, MinutesField, NameField, QualificationsField,
  RemoveButton, TimeOptions,
}
import ./desk
import ./edits
import ./plan { Minutes, Tower }

pub view BeachEditor() {
  <div class="beach">
    <Settings/>
    <section class="panel preview"><BeachMap/></section>
    <Stretches/>
    <Towers/>
  </div>
}

view Settings() {
  live hours = desk.plan.hours

  <section class="panel settings">
    <h2>"The beach"</h2>
    <label class="whole">
      "Beach name"
      <input
        value={desk.plan.name}
        on.change={desk.change(it => edits.rename_beach(edit it, value))}
      />
    </label>
    <TimeField
      label="Opens"
      minute={@hours.start}
      earliest={0}
      latest={@hours.end - 1}
      on.pick={desk.change(it => it.hours = Span { ..it.hours, start: value })}
    />
    <TimeField
      label="Closes"
      minute={@hours.end}
      earliest={@hours.start + 1}
      latest={minutes_in_a_day}
      on.pick={desk.change(it => it.hours = Span { ..it.hours, end: value })}
    />
    <LimitField
      label="Longest turn in the chair"
      minutes={desk.plan.longest_turn}
      on.enter={desk.change(it => it.longest_turn = value)}
    />
    <LimitField
      label="Shortest break"
      minutes={desk.plan.shortest_break}
      on.enter={desk.change(it => it.shortest_break = value)}
    />
    <LimitField
      label="Longest without a break"
      minutes={desk.plan.longest_without_break}
      on.enter={desk.change(it => it.longest_without_break = value)}
    />
    <LimitField
      label="Handover"
      minutes={desk.plan.handover}
      on.enter={desk.change(it => it.handover = value)}
    />
  </section>
}

view LimitField(label: Str, minutes: Minutes, on.enter: Minutes) {
  <label class="limit">
    {label}
    <MinutesField aria-label={label} minutes={minutes} on.enter={on.enter(value)}/>
  </label>
}

// Only the times that are allowed are offered, so the beach can't close before it opens.
view TimeField(label: Str, minute: Int, earliest: Int, latest: Int, on.pick: Int) {
  <label>
    {label}
    <select value={minute} on.change={on.pick(value)}>
      <TimeOptions earliest={earliest} latest={latest} chosen={minute}/>
    </select>
  </label>
}

view Stretches() {
  live stretches = sortable.board(
    [desk.plan.stretches],
    it => it.id,
    it => it.name,
    flow: :across,
    on.move: desk.change(it => value.apply(edit it.stretches, stretch => stretch.id)),
  )

  <FinishTypingBeforeDrag is_pressed={@stretches.is_pressed}/>
  <section class="panel whole">
    <header class="row">
      <h2>"Stretches of water"</h2>
      <p class="hint">"In their order along the shore."</p>
      <span class="end"><AddButton label="Add a stretch" add={edits.add_stretch}/></span>
    </header>
    if desk.plan.stretches.is_empty() { <p>"There are no stretches yet."</p> }
    <sortable.Column
      board={@stretches}
      index={0}
      label="Stretches"
      class="stretches"
      by_handle_only
    >
      view row(stretch) {
        <div class="stretch-entry">
          <NameField id={stretch.id} name={stretch.name}/>
          <RemoveButton id={stretch.id} name={stretch.name}/>
        </div>
      }
    </sortable.Column>
  </section>
}

view Towers() {
  live columns = [
    data_table.column("name", "Name", sortable: false, width: 150),
    data_table.column("view", "Water that it sees", cell_class: "wrap", has_data: false),
    data_table.column(
      "requires",
      "Qualifications needed",
      width: 250,
      cell_class: "wrap",
      has_data: false,
    ),
    data_table.column("loop", "Loop", width: 150, has_data: false),
    data_table.actions_column("Remove"),
  ]
  live table = data_table.table(desk.plan.towers, tower => "{tower.id}", @columns, is_paged: false)

  <section class="panel editor-table whole">
    <header class="row">
      <h2>"Towers"</h2>
      <span class="end"><AddButton label="Add a tower" add={edits.add_tower}/></span>
    </header>
    <data_table.Table table={@table} label="Towers" empty="There are no towers yet.">
      view cell(tower, field) { <Cell tower={tower} field={field}/> }
    </data_table.Table>
  </section>
}

view Cell(tower: Tower, field: Str) {
  match field {
    "name" => <NameField id={tower.id} name={tower.name}/>
    "view" => <SightStrip tower={tower}/>
    "requires" => <QualificationsField
      id={tower.id}
      label="Needed at {tower.name}"
      chosen={tower.needs}
    />
    "loop" => <LoopField id={tower.id} name={tower.name} loop_id={tower.loop_id} without="Closed"/>
    else => <RemoveButton id={tower.id} name={tower.name}/>
  }
}

view SightStrip(tower: Tower) {
  <div class="sight-strip">
    for stretch in desk.plan.stretches {
      <button
        class="plain"
        aria-label="{tower.name} sees {stretch.name}"
        aria-pressed={tower.sees.has(stretch.id)}
        on.click={desk.change(it => edits.toggle_sight(edit it, tower.id, stretch.id))}
      >
        {stretch.name}
      </button>
    }
    if desk.plan.stretches.is_empty() { <span class="hint">"Add a stretch of water first."</span> }
  </div>
}
