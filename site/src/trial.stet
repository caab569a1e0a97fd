// A trial is a pull and crowds to try a plan against. It's no part of the plan, and is never
// printed. The page's own words call it a test, but in the code that word is kept for tests.
import ./clock { Span }
import ./plan { Guard, Id, Minutes, Plan }

// A pull and crowds last this long until their sliders are moved.
pub const new_pull_minutes = 60
pub const new_crowds_minutes = 120

// The guard is gone from wherever they were, and reports to the station when the span ends.
pub data Pull { guard_id: Id, span: Span }

// Each walk that begins in the span takes longer.
pub data Crowds { span: Span, delay: Minutes }

pub data Trial { pull: Pull? = none, crowds: Crowds? = none }

pub fn Trial.is_calm(self) -> Bool { @pull is none and @crowds is none }

pub fn Trial.pulls(self, guard: Guard, minute: Int) -> Bool {
  claim result == match @pull {
    some(pull) => pull.guard_id == guard.id and minute >= pull.span.start and minute < pull.span.end
    none => false
  }

  @pull is some(pull) and pull.guard_id == guard.id and pull.span.has(minute)
}

pub fn Trial.delay_at(self, minute: Int) -> Int {
  claim result == match @crowds {
    some(crowds) if crowds.span.start <= minute and minute < crowds.span.end => crowds.delay
    else => 0
  }

  if @crowds is some(crowds) and crowds.span.has(minute) { crowds.delay } else { 0 }
}

spec fn takes_time(trial: Trial) -> Bool {
  (if trial.pull is some(pull) { pull.span.start < pull.span.end })
    and if trial.crowds is some(crowds) { crowds.span.start < crowds.span.end }
}

// What's left of the trial in a plan that has since been edited.
pub fn Trial.fitted_to(self, plan: Plan) -> Trial {
  // While the beach is open, the trial is just what was asked for.
  claim every minute in plan.hours.start..plan.hours.end {
    result.delay_at(minute) == @delay_at(minute) and every guard in plan.guards {
      if plan.works_today(guard) { result.pulls(guard, minute) == @pulls(guard, minute) }
    }
  }

  claim if result.pull is some(pull) { pull.span == pull.span.within(plan.hours) }
  claim if result.crowds is some(crowds) { crowds.span == crowds.span.within(plan.hours) }

  // The harm: a plan passes a trial that has shrunk to nothing.
  claim if takes_time(self) { takes_time(result) }

  var fitted = Trial {}
  if @pull is some(pull)
      and plan.guards.any(it => it.id == pull.guard_id and plan.works_today(it)) {
    fitted.pull = left_of(pull.span, plan.hours).map(span => Pull { ..pull, span })
  }

  if @crowds is some(crowds) {
    fitted.crowds = left_of(crowds.span, plan.hours).map(span => Crowds { ..crowds, span })
  }

  fitted
}

// A span that was empty already is kept, since its slider may be in the middle of a drag.
fn left_of(span: Span, hours: Span) -> Span? {
  inside = span.within(hours)
  if span.start < span.end and inside.start == inside.end { none } else { inside }
}

pub fn Trial.summary(self, plan: Plan) -> Text {
  var parts = List<Text>()
  for guard in plan.guards {
    if @pull is some(pull) and pull.guard_id == guard.id {
      parts.push("{guard.name} away {pull.span.label()}")
    }
  }

  if @crowds is some(crowds) {
    parts.push("walks +{crowds.delay} min {crowds.span.label()}")
  }

  parts.join(", ")
}
