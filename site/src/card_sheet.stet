// The rotation cards, as they're printed. They show the plan, and never a trial of it.
import icons { Icon }
import ./cards { Card, Gap, cards_of, gaps_of }
import ./clock { time_label }
import ./desk
import ./trial_state

pub view CardSheet() {
  live deck = cards_of(desk.planned, desk.found_in_plan)
  live gaps = gaps_of(desk.planned, desk.found_in_plan)

  <div class="sheet">
    if @deck.is_empty() and desk.plan.has_guards_in_loops() {
      <p class="empty">"No guard in a loop works while the beach is open."</p>
    } else if @deck.is_empty() {
      <p class="empty">"Put a guard in a loop, and their card will be here."</p>
    } else if not desk.found_in_plan.is_empty() {
      <p class="alert warning screen-only">
        "The plan still has {desk.found_in_plan.size.with_noun("finding", "findings")}. Any that concern a guard are printed on their card."
      </p>
    }
    if not trial_state.trial.is_calm() {
      <p class="alert screen-only">"The cards show the plan itself, without your test."</p>
    }
    <div class="deck">
      if not @gaps.is_empty() { <WaterCard gaps={@gaps}/> }
      for card in @deck key card.guard.id { <CardView card={card}/> }
    </div>
  </div>
}

view WaterCard(gaps: [Gap]) {
  <article class="rotation-card water-card" aria-label="Unwatched water">
    <header>
      <Icon name={icons.eye_off}/>
      <h2>"Unwatched water"</h2>
      <p>"{desk.plan.name} · {desk.plan.hours.label()}"</p>
    </header>
    <ol>
      for at, gap in gaps key at {
        <li><span class="when">{gap.span.label()}</span><b>{gap.stretch}</b></li>
      }
    </ol>
    <footer>"No guard in a chair can see this water at these times."</footer>
  </article>
}

view CardView(card: Card) {
  <article class="rotation-card" aria-label="Card of {card.guard.name}">
    <header>
      <Icon name={icons.life_buoy}/>
      <h2>{card.guard.name}</h2>
      if card.guard.is_rookie { <span class="rookie-tag">"Rookie"</span> }
      if card.guard.leaves_on_time { <span class="on-time-tag">"Leaves on time"</span> }
      <p>"{desk.plan.name} · {card.loop_name} · {desk.plan.hours_of(card.guard).label()}"</p>
    </header>
    <ol>
      for stop in card.stops key stop.span.start {
        <li class.is-rest={stop.is_rest}>
          <span class="when">{stop.span.label()}</span>
          <b>{stop.place}</b>
          <span class="ending">{stop.ending}</span>
          if not stop.warnings.is_empty() { <strong>{stop.warnings.join(" · ")}</strong> }
        </li>
      }
      if card.goes_home is some(minute) { <li class="home">"Go home at {time_label(minute)}"</li> }
    </ol>
    <footer>"Stay in the chair until your relief has arrived, whatever the time."</footer>
  </article>
}
