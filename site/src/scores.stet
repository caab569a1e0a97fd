// A figure for each kind of flaw. They stay in sight while the plan is edited.
import icons { Icon }
import ./clock { length_label }
import ./desk
import ./findings { Flaw, score }
import ./trial_state

pub view Scores() {
  <dl class="scores">
    for flaw in Flaw.all {
      figure = score(trial_state.found_in_trial, flaw)
      <div class="flaw-{flaw.name}" class.is-clear={figure == 0}>
        <dt><FlawIcon flaw={flaw}/>{flaw.heading}</dt>
        <dd>
          <b>
            if figure == 0 { "None" } else { {amount(flaw, figure)} }
          </b>
          untested = score(desk.found_in_plan, flaw)
          if untested != figure {
            <small class="untested">
              "was {if untested == 0 { "none" } else { amount(flaw, untested) }}"
            </small>
          }
        </dd>
      </div>
    }
  </dl>
}

fn amount(flaw: Flaw, figure: Int) -> Text {
  if flaw.is_scored_in_minutes() { length_label(figure) } else { "{figure}" }
}

pub view FlawIcon(flaw: Flaw) {
  match flaw {
    :unwatched => <Icon name={icons.eye_off}/>
    :unqualified => <Icon name={icons.shield_alert}/>
    :alone => <Icon name={icons.user_round}/>
    :overlong => <Icon name={icons.hourglass}/>
    :short_break => <Icon name={icons.coffee}/>
    :no_break => <Icon name={icons.battery_low}/>
    :held_over => <Icon name={icons.clock_alert}/>
  }
}
