// How far the loops that gather the findings have got.
part of findings

// These are the findings about the first `count` stretches.
spec fn lists_stretches(day: Day, found: [Finding], count: Int) -> Bool {
  require 0 <= count <= day.plan.stretches.size

  stretches = day.plan.stretches
  (every it in found {
    it.flaw == :unwatched
      and is_unwatched_spell(day, it.subject, it.span)
      and any at in 0..count { stretches[at].id == it.subject }
  })
    and (every at in 0..count {
      every span: Span {
        if is_unwatched_spell(day, stretches[at].id, span) {
          reports(found, :unwatched, stretches[at].id, span)
        }
      }
    })
    and if day.plan.has_distinct_ids() { has_no_repeats(found) }
}

// These are the findings in `water`, and those about the first `count` guards.
spec fn adds_guards(day: Day, water: [Finding], found: [Finding], count: Int) -> Bool {
  require 0 <= count <= day.plan.guards.size

  guards = day.plan.guards
  (every it in water { found.has(it) })
    and (every it in found {
      if it.flaw == :unwatched {
        water.has(it)
      } else {
        any at in 0..count {
          guards[at].id == it.subject and is_guard_flaw(day, at, it.flaw, it.span)
        }
      }
    })
    and (every at in 0..count {
      every flaw: Flaw {
        every span: Span {
          if is_guard_flaw(day, at, flaw, span) { reports(found, flaw, guards[at].id, span) }
        }
      }
    })
    and if day.plan.has_distinct_ids() { has_no_repeats(found) }
}

// These are one guard's findings, of the first `count` kinds.
spec fn lists_guard(day: Day, found: [Finding], guard: Int, count: Int) -> Bool {
  require 0 <= guard < day.plan.guards.size

  subject = day.plan.guards[guard].id
  (every it in found {
    Int(it.flaw) < count
      and it.flaw != :unwatched
      and it.subject == subject
      and is_guard_flaw(day, guard, it.flaw, it.span)
  })
    and (every flaw: Flaw {
      every span: Span {
        if Int(flaw) < count and is_guard_flaw(day, guard, flaw, span) {
          reports(found, flaw, subject, span)
        }
      }
    })
    and has_no_repeats(found)
}
