// Everything that's wrong with a day, in words.
import ./clock { Span, length_label }
import ./day { Day }
import ./limits { lacks, overlong_turns, short_breaks, towers_beyond }
import ./plan { Id }
import ./shifts { stints }
import ./water { times_alone, unwatched }

pub table Flaw | heading: Str {
  unwatched    | "Unwatched water"
  unqualified  | "Unqualified turns"
  alone        | "Rookie alone"
  overlong     | "Overlong turns"
  short_break  | "Short breaks"
}

// `subject` is the stretch that's unwatched, or else the guard.
pub data Finding { flaw: Flaw, subject: Id, span: Span, text: Text }

// They're in order of time.
pub fn findings_of(day: Day) -> List<Finding> {
  var found = List<Finding>()
  for stretch in day.plan.stretches {
    for span in unwatched(day, stretch.id) {
      text = "{stretch.name} is unwatched for {length_label(span.minutes())}"
      found.push(Finding { flaw: :unwatched, subject: stretch.id, span, text })
    }
  }

  for guard in 0..day.plan.guards.size { found.append(guard_findings(day, guard)) }
  found.sorted_by(finding => finding.span.start)
}

fn guard_findings(day: Day, at: Int) -> List<Finding> {
  guard = day.plan.guards[at]
  var found = List<(Flaw, Span, Text)>()
  for tower in towers_beyond(day, at) {
    missing = lacks(guard, tower).join(" and ")
    for turn in stints(day, at).filter(stint => stint.value == :watching(tower.id)) {
      found.push((:unqualified, turn.span, "reaches {tower.name} without {missing}"))
    }
  }

  for span in times_alone(day, at) { found.push((:alone, span, "is alone {seat(day, at, span)}")) }
  for turn in overlong_turns(day, at) {
    found.push((:overlong, turn.span, "sits {seat(day, at, turn.span)}"))
  }

  for span in short_breaks(day, at) {
    found.push((:short_break, span, "gets a break of only {length_label(span.minutes())}"))
  }

  found.map(((flaw, span, what)) => Finding {
    flaw,
    subject: guard.id,
    span,
    text: "{guard.name} {what}",
  })
}

// Such as "at Jetty for 12 min".
fn seat(day: Day, guard: Int, span: Span) -> Text {
  :watching(tower) = day.posts_at(span.start)[guard] else panic("the guard isn't in a chair")
  "at {day.plan.site_name(:tower(tower))} for {length_label(span.minutes())}"
}

// The figure that sums up a flaw. Water and rookies are counted in minutes on the clock, so two
// stretches that are unwatched together count once.
pub fn score(found: [Finding], flaw: Flaw) -> Int {
  spans = found.filter(finding => finding.flaw == flaw).map(finding => finding.span)
  if not flaw.is_timed() { return spans.size }

  var minutes = Set<Int>()
  for span in spans {
    for minute in span.start..span.end { minutes.add(minute) }
  }

  minutes.size
}

pub fn Flaw.is_timed(self) -> Bool { self is :unwatched | :alone }
