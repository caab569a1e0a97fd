// Turns a value for each minute into spans of time.
import ./clock { Span, minutes_in_a_day }

pub data Run<T> { span: Span, value: T }

// The longest possible runs of equal values, where the first value is that of the minute `start`.
pub fn runs<T: Equal + Copy>(values: [T], start: Int) -> List<Run<T>> {
  claim every run in result { is_run(values, start, run) }
  claim every at in 0..values.size {
    any run in result { run.span.has(start + at) }
  }

  claim every i in 1..result.size { result[i - 1].span.end == result[i].span.start }
  claim if result.size > 0 {
    result[0].span.start == start and result[result.size - 1].span.end == start + values.size
  }

  // Every run is there, once.
  claim every run: Run<T> {
    if is_run(values, start, run) { result.has(run) }
  }

  claim result.all_distinct(run => run.span)

  var found = List<Run<T>>(), from = 0
  for at, value in values {
    invariant 0 <= from <= at and (from < values.size or at == values.size)
    invariant every i in from..min(at + 1, values.size) { values[i] == values[from] }
    invariant every i in 0..from {
      any run in found { run.span.has(start + i) }
    }

    invariant every run in found { run.span.end <= start + from }
    invariant if found.size > 0 { found[0].span.start == start } else { from == 0 }
    invariant found.all_distinct(run => run.span)
    invariant if found.last() is some(last) { last.span.end == start + from }

    if at + 1 < values.size and values[at + 1] == value { continue }
    found.push(Run { span: Span { start: start + from, end: start + at + 1 }, value })
    from = at + 1
  }

  found
}

pub spec fn is_run<T: Equal + Copy>(values: [T], start: Int, run: Run<T>) -> Bool {
  (from, to) = (run.span.start - start, run.span.end - start)
  0 <= from < to <= values.size
    and (every at in from..to { values[at] == run.value })
    and (from == 0 or values[from - 1] != run.value)
    and (to == values.size or values[to] != run.value)
}

// The span of the run that has the value at `at`.
pub spec fn span_around<T: Equal + Copy>(values: [T], start: Int, at: Int) -> Span {
  opaque

  require 0 <= at < values.size <= minutes_in_a_day and 0 <= start <= minutes_in_a_day
  claim result.has(start + at) and is_run(values, start, Run { span: result, value: values[at] })

  from = (values[..at].find_last_where(value => value != values[at]) else -1) + 1
  length = values[at..].find_where(value => value != values[at]) else (values.size - at)
  Span { start: start + from, end: start + at + length }
}

// The flags are true all through the span, and not just before it or just after.
pub spec fn is_spell(flags: [Bool], start: Int, span: Span) -> Bool {
  is_run(flags, start, Run { span, value: true })
}

// The spans in which the flags are true.
pub fn flagged(flags: [Bool], start: Int) -> List<Span> {
  claim every at, flag in flags {
    flag == any span in result { span.has(start + at) }
  }

  claim every span: Span { result.has(span) == is_spell(flags, start, span) }
  claim result.all_distinct(span => span)

  runs(flags, start).filter(run => run.value).map(run => run.span)
}

expect runs<Int>([], 5).is_empty()

expect runs([7, 7, 8, 7], 5).map(run => (run.span.start, run.span.end, run.value))
  == [(5, 7, 7), (7, 8, 8), (8, 9, 7)]

expect flagged([true, false, true, true], 5)
  == [Span { start: 5, end: 6 }, Span { start: 7, end: 9 }]
