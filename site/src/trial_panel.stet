// The controls of a trial, which tries the plan by pulling a guard away or by slowing the walks.
import widgets/range_slider { Range }
import ./clock { Span, length_label }
import ./desk
import ./plan { Id }
import ./playback
import ./trial { Crowds, Pull, new_crowds_minutes, new_pull_minutes }
import ./trial_state

pub view TrialPanel() {
  <section class="panel" aria-label="Test the plan">
    <h2>"Test the plan"</h2>
    <PullControls/>
    <hr/>
    <CrowdControls/>
  </section>
}

view PullControls() {
  live pulled: Id? = trial_state.trial.pull?.guard_id

  fn choose(guard_id: Id?) {
    span = trial_state.trial.pull?.span else playback.next_minutes(new_pull_minutes)
    trial_state.set_pull(guard_id.map(id => Pull { guard_id: id, span }))
  }

  <label>
    "Pull a guard away"
    <select value={@pulled} on.change={choose(value)}>
      <option value="">"Nobody"</option>
      for guard in desk.plan.guards {
        if desk.plan.works_today(guard) { <option value="{guard.id}">{guard.name}</option> }
      }
    </select>
  </label>
  if trial_state.trial.pull is some(pull) {
    <SpanSlider
      label="Away"
      span={pull.span}
      on.move={trial_state.set_pull(Pull { ..pull, span: value })}
    />
  } else {
    <p class="hint">"Or click a guard on the beach, as if they'd been called to a rescue."</p>
  }
}

view CrowdControls() {
  live delay: Int = trial_state.trial.crowds?.delay else 0

  fn set_delay(minutes: Int) {
    span = trial_state.trial.crowds?.span else playback.next_minutes(new_crowds_minutes)
    trial_state.set_crowds(if minutes > 0 { some(Crowds { span, delay: minutes }) } else { none })
  }

  <label>
    <span class="reading">
      "Crowds slow each walk"
      <b>
        if @delay == 0 { "No delay" } else { "+{@delay} min" }
      </b>
    </span>
    <input
      type="range"
      aria-label="Delay on each walk"
      min="0"
      max="15"
      value={@delay}
      on.input={set_delay(value)}
    />
  </label>
  if trial_state.trial.crowds is some(crowds) {
    <SpanSlider
      label="Crowded"
      span={crowds.span}
      on.move={trial_state.set_crowds(Crowds { ..crowds, span: value })}
    />
  }
}

view SpanSlider(label: Str, span: Span, on.move: Span) {
  var range = Range { low: span.start, high: span.end }

  // The span can also be set from elsewhere, as by a click on the beach.
  task follow {
    restart on span

    @range = Range { low: span.start, high: span.end }
  }

  <div on.input={on.move(Span { start: @range.low, end: @range.high })}>
    <p class="reading">"{label} {span.label()}" <b>{length_label(span.minutes())}</b></p>
    <range_slider.Slider
      aria-label={label}
      low_label="{label} from"
      high_label="{label} until"
      min={desk.plan.hours.start}
      max={desk.plan.hours.end}
      value={edit @range}
    />
  </div>
}

// Says that the figures are those of a trial, on whichever screen they're seen.
pub view TrialNotice() {
  if not trial_state.trial.is_calm() {
    <div class="trial-notice">
      <div role="status">
        <span>"Testing: {trial_state.trial.summary(desk.plan)}"</span>
        if trial_state.pulled_in_vain is some(guard) {
          <p>"This pull tests nothing: {guard.name} isn't on shift then"</p>
        }
      </div>
      <button class="small" on.click={trial_state.end()}>"End test"</button>
    </div>
  }
}
