// All that changes in a machine, laid out flat so that it's quick to compare, copy and add up.
import ./code { Register }
import ./grid { Id, Mask }
import ./machine { Activity, Machine }
import ./processor { Processor }

// Each processor's a, x, y and address, and then zeros up to a whole vector.
pub const cell_count = 160
pub type Cells = [u8; cell_count]

pub inline fn register_cell(id: Id, register: Register) -> Int { 4 * id + Int(register) }
pub inline fn address_cell(id: Id) -> Int { 4 * id + 3 }

// What the processors did in a stretch of cycles.
pub data Tally {
  cycles: Int = 0,
  movers: Mask = 0,
  worked: [Int; grid.count] = [0; grid.count],
  since: [Int; grid.count] = [0; grid.count],  // when each last moved, from the stretch's start
}

// Returns what has been done since an earlier tally of the same run.
pub fn Tally.after(self, earlier: Tally) -> Tally {
  var stretch = Tally { cycles: @cycles - earlier.cycles }
  for id in 0..grid.count {
    if @worked[id] == earlier.worked[id] { continue }
    stretch.movers = grid.adding(stretch.movers, id)
    stretch.worked[id] = @worked[id] - earlier.worked[id]
    stretch.since[id] = @since[id] - earlier.cycles
  }

  stretch
}

// Adds a stretch that comes next, so many times over.
pub fn Tally.add(edit self, stretch: Tally, times: Size) {
  require times > 0

  @cycles += times * stretch.cycles
  @add_work(stretch, times, last_start: @cycles - stretch.cycles)
}

// Adds the work of a stretch that came so many times, but not its cycles. Stretches that were mixed
// together can be added in any order.
pub fn Tally.add_work(edit self, stretch: Tally, times: Size, last_start: Int) {
  @movers |= stretch.movers
  var movers = stretch.movers & grid.everyone
  while movers != 0 {
    id = grid.pop(edit movers)
    @worked[id] += times * stretch.worked[id]
    @since[id] = max(@since[id], last_start + stretch.since[id])
  }
}

pub data Snapshot { cells: Cells = [0; cell_count], tally: Tally = Tally {} }

pub fn Snapshot.of(machine: Machine) -> Snapshot {
  var snapshot = Snapshot { tally: Tally { cycles: machine.cycle } }
  edit tally = snapshot.tally
  for id, each in machine.processors {
    snapshot.cells.chunk(id, 4).copy_from([each.a, each.x, each.y, u8(each.address)])
    (tally.worked[id], tally.since[id]) = (machine.activity[id].worked, machine.activity[id].since)
    if tally.worked[id] > 0 { tally.movers = grid.adding(tally.movers, id) }
  }

  snapshot
}

pub fn Snapshot.restore(self, edit machine: Machine) {
  var processors = [Processor {}; grid.count], activity = [Activity {}; grid.count]
  for id in 0..grid.count {
    own = @cells.chunk(id, 4)
    processors[id] = Processor { a: own[0], x: own[1], y: own[2], address: own[3] }
    activity[id] = Activity { worked: @tally.worked[id], since: @tally.since[id] }
  }

  machine.resume(processors, activity, @tally.cycles)
}
