// Why each of a guard's findings has a stop on their card to go on, and where a stop ends.
part of cards

// A guard's finding begins while they're in a chair or resting. Only a spell of work can begin on a
// walk, and that's as they leave a rest. Being held over may begin anywhere.
proof fn starts_at_a_stop(day: Day, found: [Finding], finding: Finding, guard: Int) {
  require day.plan.has_distinct_ids() and lists_the_flaws(day, found) and found.has(finding)
  require 0 <= guard < day.plan.guards.size and day.plan.guards[guard].id == finding.subject
  require finding.flaw != :held_over

  spec at = finding.span.start - day.plan.hours.start
  claim 0 <= at < day.frames.size
  claim day.frames[at][guard] is :watching(_) | :resting(_)
    or (finding.flaw == :no_break and at > 0 and day.frames[at - 1][guard] is :resting(_))

  ids_differ(day.plan)
  prove is_flaw(day, finding.flaw, finding.subject, finding.span)
  prove is_guard_flaw(day, guard, finding.flaw, finding.span)
}

// A guard who's held over is there when that begins.
proof fn starts_on_shift(day: Day, found: [Finding], finding: Finding, guard: Int) {
  require day.plan.has_distinct_ids() and lists_the_flaws(day, found) and found.has(finding)
  require 0 <= guard < day.plan.guards.size and day.plan.guards[guard].id == finding.subject
  require finding.flaw == :held_over

  spec at = finding.span.start - day.plan.hours.start
  claim 0 <= at < day.frames.size and day.frames[at][guard] != :off_shift

  prove is_flaw(day, finding.flaw, finding.subject, finding.span)
}

// So each finding but Held over belongs on some stop.
proof fn has_its_stop(day: Day, found: [Finding], stops: [Stop], finding: Finding, guard: Int) {
  require day.plan.has_distinct_ids() and lists_the_flaws(day, found) and found.has(finding)
  require 0 <= guard < day.plan.guards.size and day.plan.guards[guard].id == finding.subject
  require are_stops_of(day, guard, found, stops) and finding.flaw != :held_over
  claim any stop in stops { belongs_on(day, guard, stop, finding) }

  starts_at_a_stop(day, found, finding, guard)
  spec at = finding.span.start - day.plan.hours.start
  if day.frames[at][guard] is not :watching(_) | :resting(_) {
    prove any stop in stops { stop.span.has(day.plan.hours.start + (at - 1)) }
    prove every stop in stops {
      if stop.span.has(day.plan.hours.start + (at - 1)) { belongs_on(day, guard, stop, finding) }
    } by {
      prove is_true_stop(day, guard, found, stop)
    }
  }
}

// Nobody begins on a walk, so whoever is there has had a stop.
proof fn has_stopped(day: Day, guard: Int, at: Int) {
  require 0 <= guard < day.plan.guards.size and 0 <= at < day.frames.size
  require day.frames[at][guard] != :off_shift
  claim any posts in day.frames { posts[guard] is :watching(_) | :resting(_) }

  if day.frames[at][guard] is :walking(_) { has_stopped(day, guard, at - 1) }
}

// Held over goes on this one.
proof fn has_last_stop(day: Day, found: [Finding], stops: [Stop], guard: Int) {
  require 0 <= guard < day.plan.guards.size and are_stops_of(day, guard, found, stops)
  require any posts in day.frames { posts[guard] is :watching(_) | :resting(_) }
  claim stops.size > 0 and has_no_stop_from(day, guard, stops[stops.size - 1].span.end)

  prove every stop in stops { stop.span.start < stop.span.end }
}

// The guard had a turn or a rest until just before this minute.
spec fn ends_a_stop(day: Day, guard: Int, minute: Int) -> Bool {
  require 0 <= guard < day.plan.guards.size and day.plan.hours.start < minute <= day.plan.hours.end

  at = minute - day.plan.hours.start
  was = day.frames[at - 1][guard]
  was is :watching(_) | :resting(_) and (at == day.frames.size or day.frames[at][guard] != was)
}
