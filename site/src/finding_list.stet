// What's wrong with the day. Each entry takes the clock to its moment.
import icons { Icon }
import ./desk
import ./plan { untimed_walk }
import ./playback
import ./scores { FlawIcon }
import ./trial_state
import ./verdict { verdict_of }
import ./walks { Leg, untimed_walks }

pub view FindingList() {
  live guessed = untimed_walks(trial_state.played)
  live verdict =
    verdict_of(desk.plan, trial_state.found_in_trial, @guessed, trial_state.pulled_in_vain)

  <section class="panel" aria-label="Findings">
    <h2>"Findings " <span class="badge">"{trial_state.found_in_trial.size}"</span></h2>
    if not @guessed.is_empty() { <UntimedWalks legs={@guessed}/> }
    match @verdict {
      :flawed => <Entries/>
      :no_water => <p class="hint">
        "There's no water to watch yet. Add stretches and towers under Beach, and then the crew under Guards."
      </p>
      :rests_on_a_guess => <p class="hint">"There are no findings, but that rests on a guess."</p>
      :pull_misses(guard) => <p class="hint">
        "There are no findings, but the pull misses {guard.name}'s shift."
      </p>
      :sound => <p class="all-clear">
        <Icon name={icons.circle_check}/>"Nothing goes wrong all day."
      </p>
    }
  </section>
}

view Entries() {
  <ol class="findings">
    for at, finding in trial_state.found_in_trial key at {
      <li class="flaw-{finding.flaw.name}" class.is-now={finding.span.has(playback.minute)}>
        <button class="plain" on.click={show_moment(finding.span.start)}>
          <FlawIcon flaw={finding.flaw}/>
          <span class="what">{finding.text}</span>
          <small>{finding.span.label()}</small>
        </button>
      </li>
    }
  </ol>
}

view UntimedWalks(legs: [Leg]) {
  <div class="alert warning untimed">
    <p>"Not timed under Loops, so taken as {untimed_walk} min:"</p>
    <ul>
      for at, leg in legs key at {
        <li>
          "The walk between {desk.plan.site_name(leg.from)} and {desk.plan.site_name(leg.to)}"
        </li>
      }
    </ul>
  </div>
}

fn show_moment(minute: Int) {
  playback.go_to(minute)
  Window.scroll_into_view("player")
}
