// Adds up the work of a batch of traces. Each is added once, however often it was taken.
import ./grid { Id }
import ./ideal { Run }
import ./snapshot { Tally }
import ./trace { Trace }

pub spec fn are_the_same(traces: [Trace], others: [Trace]) -> Bool {
  traces.size == others.size and every number in 0..traces.size {
    traces[number].end == others[number].end and traces[number].tally == others[number].tally
  }
}

// `taken` has the trace of each pixel from this position on, and is used as scratch space.
pub fn add_up(
  edit total: Tally,
  edit traces: [Trace],
  edit taken: [u16],
  run: ProofOnly<Run>,
  position: ProofOnly<Int>,
) {
  proved require total.is_total(run) and total.cycles == run.start(position)
  proved require every trace in traces { trace.uses == 0 }
  proved require every k in 0..taken.size {
    taken[k] < traces.size and traces[taken[k]].is_work_of(run, position + k)
  }

  claim total.is_total(run) and total.cycles == run.start(position + taken.size)
  claim are_the_same(traces, old traces) and every trace in traces { trace.uses == 0 }

  var distinct = 0, cycle = total.cycles
  for index in 0..taken.size {
    invariant 0 <= distinct <= index and every k in index..taken.size { taken[k] == (old taken)[k] }
    invariant cycle == run.start(position + index)

    // The front of `taken`, which has been read, is reused to list the traces that came up.
    invariant are_the_same(traces, old traces) and lists_the_used(taken, 0, distinct, traces)
    invariant every id in 0..grid.count { is_accounted(total, traces, run, cycle, id) }

    spec before = traces
    number = taken[index]
    edit used = traces[number]
    if used.uses == 0 {
      taken[distinct] = number
      distinct += 1
    }

    used.uses += 1
    used.last_start = cycle
    prove every id in 0..grid.count {
      is_accounted(total, traces, run, cycle + before[number].tally.cycles, id)
    } by {
      a_use_is_noted(total, before, traces, number, run, cycle, id)
    }

    cycle += traces[number].tally.cycles
  }

  for index in 0..distinct {
    invariant are_the_same(traces, old traces) and lists_the_used(taken, index, distinct, traces)
    invariant every id in 0..grid.count { is_accounted(total, traces, run, cycle, id) }

    spec (before, earlier) = (traces, total)
    edit used = traces[taken[index]]
    total.add_work(used.tally, used.uses, used.last_start)
    used.uses = 0
    prove every id in 0..grid.count { is_accounted(total, traces, run, cycle, id) } by {
      its_uses_are_added(earlier, total, before, traces, taken[index], run, cycle, id)
    }
  }

  prove every id in 0..grid.count {
    total.worked[id] == run.worked(cycle, id) and total.since[id] == run.since(cycle, id)
  } by {
    nothing_is_owed(traces, id)
  }

  total.cycles = cycle
}

// This part of `taken` has each trace that has uses, once.
spec fn lists_the_used(taken: [u16], from: Int, until: Int, traces: [Trace]) -> Bool {
  0 <= from <= until <= taken.size
    and (every k in from..until { taken[k] < traces.size and traces[taken[k]].uses > 0 })
    and (every k in from..until {
      every j in from..k { taken[j] != taken[k] }
    })
    and every number in 0..traces.size {
      traces[number].uses == 0 or any k in from..until { taken[k] == number }
    }
}

spec fn owed_by(trace: Trace, id: Id) -> Int {
  if grid.has(trace.tally.movers, id) { trace.uses * trace.tally.worked[id] } else { 0 }
}

spec fn owed(traces: [Trace], id: Id) -> Int { traces.sum(trace => owed_by(trace, id)) }

// When a processor last moved in the uses that are noted, or 0.
spec fn latest(trace: Trace, id: Id) -> Int {
  has_moved = trace.uses > 0 and grid.has(trace.tally.movers, id)
  if has_moved { trace.last_start + trace.tally.since[id] } else { 0 }
}

// The total and the uses that have yet to be added make up this processor's work so far.
spec fn is_accounted(total: Tally, traces: [Trace], run: Run, cycle: Int, id: Id) -> Bool {
  opaque

  since = run.since(cycle, id)
  cycle >= 0
    and total.worked[id] + owed(traces, id) == run.worked(cycle, id)
    and 0 <= total.since[id] <= since
    and (every trace in traces { latest(trace, id) <= since })
    and (total.since[id] == since or any trace in traces { latest(trace, id) == since })
}

proof fn nothing_is_owed(traces: [Trace], id: Id) {
  require every trace in traces { trace.uses == 0 }
  claim owed(traces, id) == 0
}

proof fn a_use_is_noted(
  total: Tally,
  before: [Trace],
  after: [Trace],
  number: Int,
  run: Run,
  cycle: Int,
  id: Id,
) {
  require 0 <= number < before.size == after.size,
    after == before.with_item_at(number, after[number])
  require after[number].tally == before[number].tally, after[number].uses == before[number].uses + 1
  require after[number].last_start == cycle, before[number].tally.is_from(run, cycle)
  require is_accounted(total, before, run, cycle, id)
  claim is_accounted(total, after, run, cycle + before[number].tally.cycles, id)

  ideal.time_goes_on(run, cycle, cycle + before[number].tally.cycles)
}

proof fn its_uses_are_added(
  earlier: Tally,
  total: Tally,
  before: [Trace],
  after: [Trace],
  number: Int,
  run: Run,
  cycle: Int,
  id: Id,
) {
  require 0 <= number < before.size,
    after == before.with_item_at(number, Trace { ..before[number], uses: 0 })
  require before[number].uses > 0, is_accounted(earlier, before, run, cycle, id)
  require snapshot.has_gained(
    earlier,
    total,
    id,
    before[number].tally,
    before[number].uses,
    before[number].last_start,
    grid.has(before[number].tally.movers, id),
  )
  claim is_accounted(total, after, run, cycle, id)
}
