// How far the loops that gather the findings have got.
part of findings

// These are the findings about the first `count` stretches.
spec fn lists_stretches(day: Day, found: [Finding], count: Int) -> Bool {
  require 0 <= count <= day.plan.stretches.size

  stretches = day.plan.stretches
  (every it in found {
    it.flaw == :unwatched
      and is_unwatched_spell(day, it.subject, it.span)
      and any at in 0..count { stretches[at].id == it.subject }
  })
    and (every at in 0..count {
      every span: Span {
        if is_unwatched_spell(day, stretches[at].id, span) {
          reports(found, :unwatched, stretches[at].id, span)
        }
      }
    })
    and if day.plan.has_distinct_ids() { has_no_repeats(found) }
}

// These are the findings in `water`, and those about the first `count` guards.
spec fn adds_guards(day: Day, water: [Finding], found: [Finding], count: Int) -> Bool {
  require 0 <= count <= day.plan.guards.size

  guards = day.plan.guards
  (every it in water { found.has(it) })
    and (every it in found {
      if it.flaw == :unwatched {
        water.has(it)
      } else {
        any at in 0..count {
          guards[at].id == it.subject and is_guard_flaw(day, at, it.flaw, it.span)
        }
      }
    })
    and (every at in 0..count {
      every flaw: Flaw {
        every span: Span {
          if is_guard_flaw(day, at, flaw, span) { reports(found, flaw, guards[at].id, span) }
        }
      }
    })
    and if day.plan.has_distinct_ids() { has_no_repeats(found) }
}

// These are one guard's findings, of the first `count` kinds.
spec fn lists_guard(day: Day, found: [Finding], guard: Int, count: Int) -> Bool {
  require 0 <= guard < day.plan.guards.size

  subject = day.plan.guards[guard].id
  (every it in found {
    Int(it.flaw) < count
      and it.flaw != :unwatched
      and it.subject == subject
      and is_guard_flaw(day, guard, it.flaw, it.span)
  })
    and (every flaw: Flaw {
      every span: Span {
        if Int(flaw) < count and is_guard_flaw(day, guard, flaw, span) {
          reports(found, flaw, subject, span)
        }
      }
    })
    and has_no_repeats(found)
}

// A guard's finding begins while they're in a chair or resting. Only a spell of work can begin on a
// walk, and that's as they leave a rest. Being held over may begin anywhere.
pub proof fn starts_at_a_stop(day: Day, found: [Finding], finding: Finding, guard: Int) {
  require day.plan.has_distinct_ids() and lists_the_flaws(day, found) and found.has(finding)
  require 0 <= guard < day.plan.guards.size and day.plan.guards[guard].id == finding.subject
  require finding.flaw != :held_over

  spec at = finding.span.start - day.plan.hours.start
  claim 0 <= at < day.frames.size
  claim day.frames[at][guard] is :watching(_) | :resting(_)
    or (finding.flaw == :no_break and at > 0 and day.frames[at - 1][guard] is :resting(_))

  ids_differ(day.plan)
  prove is_flaw(day, finding.flaw, finding.subject, finding.span)
  prove is_guard_flaw(day, guard, finding.flaw, finding.span)
}

// A guard who's held over is there when that begins.
pub proof fn starts_on_shift(day: Day, found: [Finding], finding: Finding, guard: Int) {
  require day.plan.has_distinct_ids() and lists_the_flaws(day, found) and found.has(finding)
  require 0 <= guard < day.plan.guards.size and day.plan.guards[guard].id == finding.subject
  require finding.flaw == :held_over

  spec at = finding.span.start - day.plan.hours.start
  claim 0 <= at < day.frames.size and day.frames[at][guard] != :off_shift

  prove is_flaw(day, finding.flaw, finding.subject, finding.span)
}
