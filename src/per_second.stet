// The proof that a schedule keeps to its per-second limits. Nothing here is run.
part of schedule

// In any one second, wherever it starts, all the runs together send no more than the limit.
pub proof fn keeps_per_second_limit(schedule: Schedule, unit: Unit, from: Tick) {
  spec pace = schedule.carrier.pace
  spec span = Span { from, end: from + pace.ticks_per_second() }
  claim if pace.max_per_second(unit) is some(max) {
    count_in_runs(span, pace.gap(unit), unit, schedule.runs) <= max
  }

  runs_are_spaced(span, pace.gap(unit), unit, schedule.runs)
}

spec data Span { from: Int, end: Int }

// Counts what leaves during the span, of a message's `items`: its parts, which go `gap` ticks apart
// from its start, or else just the message itself.
spec fn count_in_message(span: Span, gap: Int, start: Int, items: Int) -> Int {
  if items <= 0 { return 0 }
  leaves = start + (items - 1) * gap
  count_in_message(span, gap, start, items - 1) + if span.from <= leaves < span.end { 1 } else { 0 }
}

spec fn count_in_run(span: Span, gap: Int, unit: Unit, run: Run, messages: Int) -> Int {
  if messages <= 0 { return 0 }
  start = run.from + (messages - 1) * run.slot
  count_in_run(span, gap, unit, run, messages - 1)
    + count_in_message(span, gap, start, items_in(run, unit))
}

spec fn count_in_runs(span: Span, gap: Int, unit: Unit, runs: [Run]) -> Int {
  runs.sum(run => count_in_run(span, gap, unit, run, run.messages))
}

spec fn items_in(run: Run, unit: Unit) -> Int {
  if unit == :parts { run.parts } else { 1 }
}

// Each item that's counted has `gap` ticks to itself. Those all lie before `now`, and begin inside
// the span.
spec fn is_spaced(span: Span, gap: Int, count: Int, now: Int) -> Bool {
  count == 0 or (count > 0 and span.from + count * gap <= min(now, span.end - 1 + gap))
}

proof fn message_is_spaced(span: Span, gap: Int, count: Int, start: Int, items: Int) {
  require gap >= 0, items >= 0, is_spaced(span, gap, count, start)
  claim is_spaced(span, gap, count + count_in_message(span, gap, start, items), start + items * gap)

  if items > 0 { message_is_spaced(span, gap, count, start, items - 1) }
}

proof fn run_is_spaced(span: Span, gap: Int, unit: Unit, count: Int, run: Run, messages: Int) {
  require gap >= 0, messages >= 0, items_in(run, unit) * gap <= run.slot
  require is_spaced(span, gap, count, run.from)
  claim is_spaced(
    span,
    gap,
    count + count_in_run(span, gap, unit, run, messages),
    run.from + messages * run.slot,
  )

  if messages > 0 {
    run_is_spaced(span, gap, unit, count, run, messages - 1)
    earlier = count + count_in_run(span, gap, unit, run, messages - 1)
    message_is_spaced(span, gap, earlier, run.from + (messages - 1) * run.slot, items_in(run, unit))
  }
}

proof fn runs_are_spaced(span: Span, gap: Int, unit: Unit, runs: [Run]) {
  require gap >= 0, every run in runs { items_in(run, unit) * gap <= run.slot }
  require every i in 1..runs.size { end_of(runs[i - 1]) <= runs[i].from }
  claim if runs.last() is some(run) {
    is_spaced(span, gap, count_in_runs(span, gap, unit, runs), end_of(run))
  }

  if runs.last() is some(run) {
    earlier = runs[..runs.size - 1]
    runs_are_spaced(span, gap, unit, earlier)
    run_is_spaced(span, gap, unit, count_in_runs(span, gap, unit, earlier), run, run.messages)
  }
}
