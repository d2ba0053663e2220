import ./assembler
import ./plain
import ./plain_frame { any_run }
import ./snapshot { Snapshot }

fn memory_of(machine: Machine) -> Memory {
  var memory = new_memory()
  memory[..cell_count].copy_from(Snapshot.of(machine).cells)
  for id in 0..grid.count { memory[snapshot.address_cell(id)] = 0 }
  memory
}

// Plays a trace whose tests all lead to an unknown action.
fn played(actions: List<Action>?, edit memory: Memory) -> Pixel? {
  all: List<Action> = [Action { kind: :unknown }] + (actions else panic("it's short"))
  var pixels: [Pixel; 1] = [0], taken = [u16(0)]
  forest: ProofOnly<Forest> = proof_only(Forest { run: any_run(), places: [], samples: [] })
  count = play(all, 1, edit memory, edit pixels, edit taken, forest, proof_only(0))
  if count == 1 { pixels[0] } else { none }
}

fn trace_until(edit running: Machine, due: Int) -> List<Action>? {
  record(edit running, due, any_run(), proof_only(0))
}

test "a trace changes the registers as the machine does" (seed: u64) {
  var running = Machine.new(plain.random_programs(seed))
  for gap in 0..20 {
    var memory = memory_of(running), model = copy running
    model.run_until(running.cycle + gap)
    wanted = model.meet_beam().map(value => value % 16) else pixel.late
    actions = trace_until(edit running, model.cycle - 1)
    expect played(actions, edit memory) == wanted
    expect memory == memory_of(model) and running == model
  }
}

test "a trace is left just when a jump would go the other way" {
  condition = each(Condition.all)
  programs = assembler.assemble("[A1] top: {condition.mnemonic} top, halt").programs
  (recorded, replayed) = (each(u8(0), 1, 2, 127, 128), each(u8(0), 1, 2, 127, 128))
  var first = started_with(programs, recorded), second = started_with(programs, replayed)
  var memory = memory_of(second)
  is_finished = played(trace_until(edit first, 0), edit memory) is not none
  second.run_until(1)
  expect is_finished == (first.processors[0].address == second.processors[0].address)
  expect memory == memory_of(second)
}

fn started_with(programs: assembler.Programs, value: u8) -> Machine {
  var started = Machine.new(programs), state = Snapshot {}
  state.cells[..3].copy_from([value, value ^ 1, value ^ 3])
  state.restore(edit started)
  started
}

test "a pixel that takes too many actions has no trace" {
  var running = Machine.new(assembler.assemble("[A1 B1] add 1").programs)
  expect trace_until(edit running, 40_000) is none
}
