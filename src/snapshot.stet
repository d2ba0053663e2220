// All that changes in a machine, laid out flat so that it's quick to compare, copy and add up.
import ./code { Register }
import ./grid { Id, Mask }
import ./ideal { Run }
import ./machine { Activity, Machine }
import ./processor { Processor }
import ./rules { Processors }

// Each processor's a, x, y and address, and then zeros up to a whole vector.
pub const cell_count = 160
pub type Cells = [u8; cell_count]

pub inline fn register_cell(id: Id, register: Register) -> Int { 4 * id + Int(register) }
pub inline fn address_cell(id: Id) -> Int { 4 * id + 3 }

pub spec fn has_registers(cells: [u8], id: Id, own: Processor) -> Bool {
  cells.size >= cell_count
    and cells[4 * id] == own.a
    and cells[4 * id + 1] == own.x
    and cells[4 * id + 2] == own.y
}

pub spec fn has_addresses(cells: [u8], processors: Processors) -> Bool {
  cells.size >= cell_count
    and every id in 0..grid.count { processors[id].address == cells[4 * id + 3] }
}

pub spec fn holds(cells: [u8], processors: Processors) -> Bool {
  has_addresses(cells, processors)
    and every id in 0..grid.count { has_registers(cells, id, processors[id]) }
}

// What the processors did in a stretch of cycles.
pub data Tally {
  cycles: Int = 0,
  movers: Mask = 0,
  worked: [Int; grid.count] = [0; grid.count],
  since: [Int; grid.count] = [0; grid.count],  // when each last moved, from the stretch's start
}

// It's the tally of a run's first cycles.
pub spec fn Tally.is_total(self, run: Run) -> Bool {
  opaque

  @cycles >= 0 and every id in 0..grid.count {
    @worked[id] == run.worked(@cycles, id) and @since[id] == run.since(@cycles, id)
  }
}

// It's the tally of a stretch that begins on this cycle.
pub spec fn Tally.is_from(self, run: Run, from: Int) -> Bool {
  opaque

  from >= 0 and @cycles >= 0 and every id in 0..grid.count {
    @worked[id] == run.worked(from + @cycles, id) - run.worked(from, id)
      and grid.has(@movers, id) == (@worked[id] != 0)
      and (@worked[id] == 0 or from + @since[id] == run.since(from + @cycles, id))
  }
}

// Returns what has been done since an earlier tally of the same run.
pub fn Tally.after(self, earlier: Tally) -> Tally {
  claim result.cycles == @cycles - earlier.cycles
  claim every run: Run {
    if @is_total(run) and earlier.is_total(run) and earlier.cycles <= @cycles {
      result.is_from(run, earlier.cycles)
    }
  }

  var stretch = Tally { cycles: @cycles - earlier.cycles }
  for id in 0..grid.count {
    invariant every other in 0..grid.count {
      stretch.worked[other] == (if other < id { @worked[other] - earlier.worked[other] } else { 0 })
        and grid.has(stretch.movers, other) == (stretch.worked[other] != 0)
        and (stretch.worked[other] == 0 or stretch.since[other] == @since[other] - earlier.cycles)
    }

    if @worked[id] == earlier.worked[id] { continue }
    stretch.movers = grid.adding(stretch.movers, id)
    stretch.worked[id] = @worked[id] - earlier.worked[id]
    stretch.since[id] = @since[id] - earlier.cycles
  }

  stretch
}

// Adds a stretch that comes next, so many times over.
pub fn Tally.add(edit self, stretch: Tally, times: Size) {
  require times > 0
  claim @cycles == old @cycles + times * stretch.cycles
  claim every run: Run {
    if (old self).is_total(run) and stretch.comes_round(run, old @cycles, times) { @is_total(run) }
  } by {
    rounds_add_up(run, stretch, old @cycles, times)
  }

  @cycles += times * stretch.cycles
  @add_work(stretch, times, last_start: @cycles - stretch.cycles)
}

// From this cycle on, the run does the same work so many times over.
pub spec fn Tally.comes_round(self, run: Run, from: Int, times: Int) -> Bool {
  times <= 0 or (@comes_round(run, from, times - 1) and @is_from(run, from + (times - 1) * @cycles))
}

proof fn rounds_add_up(run: Run, stretch: Tally, from: Int, times: Int) {
  require times > 0, stretch.comes_round(run, from, times)
  decreases times

  spec end = from + times * stretch.cycles
  claim 0 <= from <= end
  claim every id in 0..grid.count {
    if grid.has(stretch.movers, id) {
      run.worked(end, id) == run.worked(from, id) + times * stretch.worked[id]
        and run.since(end, id) == end - stretch.cycles + stretch.since[id]
        and run.since(end, id) >= run.since(from, id)
    } else {
      run.worked(end, id) == run.worked(from, id) and run.since(end, id) == run.since(from, id)
    }
  }

  if times > 1 { rounds_add_up(run, stretch, from, times - 1) }
  ideal.time_goes_on(run, end - stretch.cycles, end)
}

// Adds the work of a stretch that came so many times, but not its cycles. Stretches that were mixed
// together can be added in any order.
pub fn Tally.add_work(edit self, stretch: Tally, times: Size, last_start: Int) {
  claim @cycles == old @cycles
  claim every id in 0..grid.count {
    has_gained(old self, self, id, stretch, times, last_start, grid.has(stretch.movers, id))
  }

  @movers |= stretch.movers
  var movers = stretch.movers & grid.everyone
  while movers != 0 {
    invariant every id in 0..grid.count {
      if grid.has(movers, id) { grid.has(stretch.movers, id) }
    }

    invariant every id in 0..grid.count {
      is_done = grid.has(stretch.movers, id) and not grid.has(movers, id)
      has_gained(old self, self, id, stretch, times, last_start, is_done)
    }

    id = grid.pop(edit movers)
    @worked[id] += times * stretch.worked[id]
    @since[id] = max(@since[id], last_start + stretch.since[id])
  }
}

pub spec fn has_gained(
  before: Tally,
  after: Tally,
  id: Id,
  stretch: Tally,
  times: Int,
  last_start: Int,
  is_added: Bool,
) -> Bool {
  if is_added {
    after.worked[id] == before.worked[id] + times * stretch.worked[id]
      and after.since[id] == max(before.since[id], last_start + stretch.since[id])
  } else {
    after.worked[id] == before.worked[id] and after.since[id] == before.since[id]
  }
}

pub data Snapshot { cells: Cells = [0; cell_count], tally: Tally = Tally {} }

pub spec fn Snapshot.is_in(self, run: Run) -> Bool {
  holds(@cells, run.processors(@tally.cycles)) and @tally.is_total(run)
}

pub fn Snapshot.of(machine: Machine) -> Snapshot {
  claim result.tally.cycles == machine.cycle and holds(result.cells, machine.processors)
  claim every run: Run {
    if machine.is_in(run) { result.is_in(run) }
  }

  var snapshot = Snapshot { tally: Tally { cycles: machine.cycle } }
  edit tally = snapshot.tally
  for id, each in machine.processors {
    snapshot.cells.chunk(id, 4).copy_from([each.a, each.x, each.y, u8(each.address)])
    (tally.worked[id], tally.since[id]) = (machine.activity[id].worked, machine.activity[id].since)
    if tally.worked[id] > 0 { tally.movers = grid.adding(tally.movers, id) }
  }

  snapshot
}

pub fn Snapshot.restore(self, edit machine: Machine) {
  claim machine.cycle == @tally.cycles and machine.slots == old machine.slots
  claim every run: Run {
    if @is_in(run) and machine.slots == run.slots { machine.is_in(run) }
  }

  var processors = [Processor {}; grid.count], activity = [Activity {}; grid.count]
  for id in 0..grid.count {
    own = @cells.chunk(id, 4)
    processors[id] = Processor { a: own[0], x: own[1], y: own[2], address: own[3] }
    activity[id] = Activity { worked: @tally.worked[id], since: @tally.since[id] }
  }

  machine.resume(processors, activity, @tally.cycles)
}
