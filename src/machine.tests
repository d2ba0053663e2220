import random
import ./plain { Plain }

fn running(text: Str, cycles: Int) -> Machine {
  var machine = Machine.new(assembler.assemble(text).programs)
  machine.run_until(cycles)
  machine
}

test "a sender waits for its receiver, and both finish on the same cycle" {
  text = "[A1] put x, put x, put x, get right, halt\n[B1] get 7, put left, halt"
  expect running(text, 3).processors[0].a == 0
  machine = running(text, 4)
  expect machine.processors[0].a == 7
  expect machine.instruction(0) == :halt and machine.instruction(1) == :halt
  expect (machine.waiting_cycles(0), machine.waiting_cycles(1)) == (0, 2)
}

test "a value moves one processor a cycle, in either direction" {
  east = "[A1] get 9, put right, halt\n[B1 C1] get left, put right\n[D1] get left"
  west = "[D1] get 9, put left, halt\n[B1 C1] get right, put left\n[A1] get right"
  expect running(east, 3).processors[3].a == 0 and running(east, 4).processors[3].a == 9
  expect running(west, 3).processors[0].a == 0 and running(west, 4).processors[0].a == 9
}

test "a value that's put once is received once" {
  machine = running("[B2] get 5, put down, halt\n[B3] add up", 100)
  expect machine.processors[13].a == 5
  expect machine.waiting_cycles(13) == 99
}

test "two senders, or two receivers, don't meet" {
  machine = running(each("[A1] put right\n[B1] put left", "[A1] get right\n[B1] get left"), 50)
  expect (machine.waiting_cycles(0), machine.waiting_cycles(1)) == (50, 50)
}

test "the beam takes a value only when it's there, and only once" {
  var machine = running("[A1] add 1, put beam", 10)
  expect [machine.meet_beam(), machine.meet_beam(), machine.meet_beam()] == [1, none, 2]
  expect machine.waiting_cycles(0) == 9
}

test "a loop counts its register down, and 0 means 256 times" {
  expect running("[A1] get 3, put x, top: add 10, loopx top, halt", 99).processors[0].a == 33
  expect running("[A1] top: loopy top, halt", 999).activity[0].worked == 256
}

test "a halted or empty processor isn't waiting" {
  machine = running("[A1] get 1, halt", 50)
  expect (machine.waiting_cycles(0), machine.waiting_cycles(1)) == (0, 0)
}

test "cycles on which nobody can move are skipped" {
  expect running("[A1] put beam", 1 << 60).waiting_cycles(0) == 1 << 60
}

fn expect_same(machine: Machine, model: Plain) {
  for id, cell in model.cells {
    actual = machine.processors[id]
    expect [Int(actual.a), Int(actual.x), Int(actual.y)] == cell.registers
    expect actual.address == cell.at
    expect machine.waiting_cycles(id) == cell.waited
  }
}

test "the machine agrees with one that looks at everybody on every cycle" (seed: u64) {
  programs = plain.random_programs(seed)
  var machine = Machine.new(programs), model = Plain.new(programs), rng = random.new(seed)
  for _ in 0..20 {
    gap = rng.below(8)
    machine.run_until(machine.cycle + gap)
    for _ in 0..gap { _ = model.step(with_beam: false) }
    expect machine.meet_beam().map(value => Int(value)) == model.step(with_beam: true)
    expect_same(machine, model)
  }

  // On every link, the values that went in are the ones that came out.
  for id, cell in model.cells {
    for side in 0..4 {
      arrived = if plain.beside(id, side) is some(other) {
        model.cells[other].received[plain.back(side)]
      } else {
        []
      }

      expect cell.sent[side] == arrived
    }
  }
}

test "every byte does what the plain machine does" {
  for byte in 0..256 {
    for a in [u8(0), 3, 127, 128] {
      var programs: Programs = List.filled(36, [])
      programs[0] = [0x07, 2, 0x7d, 0x07, 1, 0x7e, 0x07, a, u8(byte), 5]
      programs[1] = [0x07, 6, 0x7a]
      programs[6] = [0x00]
      var machine = Machine.new(programs), model = Plain.new(programs)
      machine.run_until(7)
      for _ in 0..7 { _ = model.step(with_beam: false) }
      expect_same(machine, model)
    }
  }
}

test "any order of the ready processors gives the same machine" (seed: u64) {
  var machine = Machine.new(plain.random_programs(seed)), rng = random.new(seed)
  var order = List.filled_by(grid.count, id => id)
  for _ in 0..60 {
    var shuffled = copy machine
    ready = shuffled.ready(with_beam: true)
    rng.shuffle(edit order)
    for id in order {
      if grid.has(ready, id) { shuffled.execute(id) }
    }

    shuffled.cycle += 1

    _ = machine.meet_beam()
    expect shuffled == machine
  }
}

test "the random programs are lively enough to show something" {
  var passes = 0, pixels = 0
  for seed in 0..20 {
    var model = Plain.new(plain.random_programs(u64(seed)))
    for _ in 0..100 {
      if model.step(with_beam: true) is not none { pixels += 1 }
    }

    passes += model.cells.sum(cell => cell.sent.sum(values => values.size))
  }

  expect passes > 2000 and pixels > 100
}
