// The rotation cards, as they're printed. They show the plan, and never a test of it.
import icons { Icon }
import ./cards { Card, cards_of }
import ./desk

pub view CardSheet() {
  live deck = cards_of(desk.planned, desk.found_in_plan)

  <div class="sheet">
    if @deck.is_empty() {
      <p class="empty">"Put a guard in a loop, and their card will be here."</p>
    } else if not desk.found_in_plan.is_empty() {
      <p class="alert warning screen-only">
        "The plan still has {desk.found_in_plan.size.with_noun("finding", "findings")}. Any that concern a guard are printed on their card."
      </p>
    }
    if not desk.trouble.is_calm() {
      <p class="alert screen-only">"The cards show the plan itself, without your test."</p>
    }
    <div class="deck">
      for card in @deck key card.guard.id { <CardView card={card}/> }
    </div>
  </div>
}

view CardView(card: Card) {
  <article class="rotation-card" aria-label="Card of {card.guard.name}">
    <header>
      <Icon name={icons.life_buoy}/>
      <h2>{card.guard.name}</h2>
      if card.guard.is_rookie { <span class="rookie-tag">"Rookie"</span> }
      <p>"{desk.plan.name} · {card.loop_name} · {desk.plan.hours.label()}"</p>
    </header>
    <ol>
      for stop in card.stops key stop.span.start {
        <li class.is-rest={stop.is_rest}>
          <span class="when">{stop.span.label()}</span>
          <b>{stop.place}</b>
          <span class="ending">{stop.ending}</span>
          if not stop.warnings.is_empty() { <strong>{stop.warnings.join(" · ")}</strong> }
        </li>
      }
    </ol>
    <footer>"Stay in the chair until your relief has arrived, whatever the time."</footer>
  </article>
}
