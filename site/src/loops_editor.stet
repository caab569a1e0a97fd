// Where towers and guards are put into loops, and the walks between towers are timed.
import icons { Icon }
import extra/sortable
import ./clock { time_label }
import ./controls { AddButton, FinishTypingBeforeDrag, MinutesField, NameField, RemoveButton }
import ./desk
import ./edits
import ./outlook { Outlook, outlook_of }
import ./plan { Guard, Id, Loop, Plan, Site, Tower }
import ./scores { FlawIcon }
import ./findings { Flaw }
import ./trial_state

// Each board has a list for each loop, and then one for what's in no loop.
live loop_ids: List<Id?> = desk.plan.loops.map(rota => some(rota.id)) + [none]
live tower_lists = @loop_ids.map(id => desk.plan.towers_in(id))
live guard_lists = @loop_ids.map(id => desk.plan.guards_in(id))

fn move_tower(move: sortable.Move<Id>) {
  loop_id = @loop_ids[move.to.list]
  desk.change(it => {
    move.apply(edit it.towers, tower => tower.id)
    edits.assign(edit it, move.id, loop_id)
  })
}

fn move_guard(move: sortable.Move<Id>) {
  loop_id = @loop_ids[move.to.list]
  desk.change(it => {
    move.apply(edit it.guards, guard => guard.id)
    edits.assign(edit it, move.id, loop_id)
  })
}

pub view LoopsEditor() {
  live towers = sortable.board(@tower_lists, it => it.id, it => it.name, on.move: move_tower(value))
  live guards = sortable.board(@guard_lists, it => it.id, it => it.name, on.move: move_guard(value))

  <FinishTypingBeforeDrag is_pressed={@towers.is_pressed or @guards.is_pressed}/>
  <div class="loops">
    <div class="stack">
      for at, rota in desk.plan.loops {
        <LoopPanel rota={rota} index={at} towers={@towers} guards={@guards}/>
      }
      <div><AddButton label="Add a loop" add={edits.add_loop}/></div>
    </div>
    <section class="panel unplaced">
      <h2>"In no loop"</h2>
      <p class="hint">"Drag towers and guards into a loop, in the order that they take."</p>
      <h3>"Guards off today"</h3>
      <sortable.Column
        board={@guards}
        index={desk.plan.loops.size}
        label="Guards in no loop"
        class="pile"
      >
        view row(guard) { <GuardRow guard={guard}/> }
      </sortable.Column>
      <h3>"Closed towers"</h3>
      <sortable.Column
        board={@towers}
        index={desk.plan.loops.size}
        label="Towers in no loop"
        class="pile"
      >
        view row(tower) { <b class="tower-name">{tower.name}</b> }
      </sortable.Column>
    </section>
  </div>
}

view LoopPanel(
  rota: Loop,
  index: Size,
  towers: sortable.board<Tower, Id>,
  guards: sortable.board<Guard, Id>,
) {
  <section class="panel" aria-label={rota.name}>
    <header class="row">
      <NameField id={rota.id} name={rota.name}/>
      <span class="interval end">
        "A relief sets off every"
        <MinutesField
          aria-label="Minutes between reliefs in {rota.name}"
          minutes={rota.interval}
          on.enter={desk.change(it => edits.set_interval(edit it, rota.id, value))}
        />
      </span>
      <RemoveButton id={rota.id} name={rota.name}/>
    </header>
    <div class="halves">
      <div>
        <h3>"Towers, in the order they're relieved"</h3>
        <sortable.Column
          board={towers}
          index={index}
          label="Towers of {rota.name}"
          class="pile"
          by_handle_only
        >
          view row(tower) {
            <div class="entry">
              <b class="tower-name">{tower.name}</b>
              if not tower.needs.is_empty() {
                <small class="skills">"needs {tower.needs.join(", ")}"</small>
              }
              <WalkField from={desk.plan.stop_before(tower)} to={:tower(tower.id)}/>
            </div>
          }
        </sortable.Column>
        if desk.plan.towers_in(rota.id).last() is some(last) {
          <div class="entry way-back">
            <Icon name={icons.house}/><b>"Station"</b>
            <WalkField from={:tower(last.id)} to={:station}/>
          </div>
        }
        <WaysBack towers={desk.plan.towers_in(rota.id)}/>
      </div>
      <div>
        <h3>"Guards, in their places at opening"</h3>
        <sortable.Column board={guards} index={index} label="Guards of {rota.name}" class="pile">
          view row(guard) { <GuardRow guard={guard}/> }
        </sortable.Column>
      </div>
    </div>
    <p class="hint outlook">{in_words(outlook_of(desk.plan, rota))}</p>
  </section>
}

// The last tower's walk to the station is part of the lap, so it has its field already.
view WaysBack(towers: [Tower]) {
  if towers.size > 1 {
    <div class="ways-back">
      <h3>"Straight to the station, for a guard who's due off"</h3>
      for tower in towers[..towers.size - 1] {
        <div class="entry"><WalkField from={:tower(tower.id)} to={:station}/></div>
      }
    </div>
  }
}

view WalkField(from: Site, to: Site) {
  live timed = desk.plan.timed_walk(from, to)

  <label class="walk minutes-field">
    <small>
      if @timed is none { <span class="warning">"not timed, "</span> }
      "walk from {desk.plan.site_name(from)}"
    </small>
    // A new order of towers can give this view another walk, which mustn't get what was typed.
    <input
      key={(from, to)}
      inputmode="numeric"
      aria-label="Walk from {desk.plan.site_name(from)} to {desk.plan.site_name(to)}"
      placeholder="{plan.untimed_walk}"
      value={@timed}
      on.change={desk.change(it => edits.time_walk(edit it, from, to, value))}
    />
    "min"
  </label>
}

view GuardRow(guard: Guard) {
  <div class="entry">
    <b class="guard-name">{guard.name}</b>
    if guard.is_rookie { <abbr class="rookie-tag" title="Rookie">"R"</abbr> }
    for flaw in Flaw.all {
      first = trial_state.found_in_trial.first_where(
        it => it.subject == guard.id and it.flaw == flaw
      ) else continue
      <span class="flag flaw-{flaw.name}" role="img" aria-label={first.text} data-tip={first.text}>
        <FlawIcon flaw={flaw}/>
      </span>
    }
    <small class="skills">{guard.qualifications.join(", ")}</small>
    if guard.loop_id is not none { <small class="start">{start_label(guard)}</small> }
  </div>
}

fn start_label(guard: Guard) -> Text {
  if not desk.plan.works_today(guard) { return "off today" }
  if desk.plan.is_opener(guard) { return "starts at {first_site(guard)}" }
  "starts at Station, {time_label(desk.plan.hours_of(guard).start)}"
}

fn first_site(guard: Guard) -> Text {
  at = desk.plan.guards.find_where(it => it.id == guard.id) else return ""
  :watching(tower) = desk.planned.frames[0][at] else return "Station"
  desk.plan.site_name(:tower(tower))
}

fn in_words(outlook: Outlook) -> Text {
  match outlook {
    :no_towers => "This loop has no towers yet."
    :staggered(lap) => "A lap is {lap} min of walking."
    :short_of(guards) =>
      "Nobody is ever relieved. This loop needs {guards.with_noun("more guard", "more guards")}."
    :no_break(lap) => "A lap is {lap} min of walking, which leaves no break, so reliefs run late."
    :breaks(lap, rest) => "A lap is {lap} min of walking, which leaves {rest} min for each break."
  }
}
