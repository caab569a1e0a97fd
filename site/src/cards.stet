// What goes on a guard's rotation card.
import ./clock { Span }
import ./day { Day }
import ./findings { Finding }
import ./plan { Guard, Id }
import ./shifts { stints }

// A turn in a chair or a rest, with how it ends.
pub data Stop { span: Span, place: Text, is_rest: Bool, ending: Text, warnings: List<Text> }

pub data Card { guard: Guard, loop_name: Text, stops: List<Stop> }

// There's a card for each guard who's in a loop, a loop at a time.
pub fn cards_of(day: Day, found: [Finding]) -> List<Card> {
  var cards = List<Card>()
  for rota in day.plan.loops {
    for at, guard in day.plan.guards {
      if guard.loop_id != rota.id { continue }
      own = found.filter(finding => finding.subject == guard.id)
      cards.push(Card { guard, loop_name: rota.name, stops: stops_of(day, at, own) })
    }
  }

  cards
}

fn stops_of(day: Day, guard: Int, found: [Finding]) -> List<Stop> {
  var stops = List<Stop>()
  for stint in stints(day, guard) {
    place = match stint.value {
      :watching(tower) => day.plan.site_name(:tower(tower))
      :resting(_) => "Rest"
      else => continue
    }

    stops.push(Stop {
      span: stint.span,
      place,
      is_rest: stint.value is :resting(_),
      ending: ending(day, guard, stint.span.end),
      warnings: found.filter(finding => stint.span.has(finding.span.start)).map(warning),
    })
  }

  stops
}

fn ending(day: Day, guard: Int, minute: Int) -> Text {
  if minute == day.plan.hours.end { return "Until closing" }
  :walking(walk) = day.posts_at(minute)[guard] else return "Called away"
  onward = "{walk.arrives - minute} min to {day.plan.site_name(walk.to)}"
  match walk.from {
    :station => "Then walk {onward}"
    :tower(tower) => "Wait for {sitter(day, tower, minute)}, walk {onward}"
  }
}

fn sitter(day: Day, tower: Id, minute: Int) -> Text {
  at = day.posts_at(minute).find(:watching(tower)) else panic("a guard left with no relief")
  day.plan.guards[at].name
}

fn warning(finding: Finding) -> Text {
  match finding.flaw {
    :alone => "Alone {finding.span.label()}"
    :unqualified => "Not qualified for this tower"
    :overlong => "Overlong turn"
    :short_break => "Short break"
    :unwatched => finding.text
  }
}
