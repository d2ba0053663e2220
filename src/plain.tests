// A slow and obvious machine to compare the real one with, and programs to compare them on. It
// reads raw bytes, looks at every processor on every cycle, and calls none of the program's code.
import random
import ./assembler { Programs }

pub data Cell {
  bytes: List<u8>,
  registers: [Int; 3] = [0; 3],  // a, x and y
  at: Int = 0,
  waited: Int = 0,
  sent: [List<Int>; 4] = [[], [], [], []],  // by side: up, down, left and right
  received: [List<Int>; 4] = [[], [], [], []],
}

pub data Plain { cells: List<Cell> }

pub fn Plain.new(programs: Programs) -> Plain {
  Plain { cells: programs.map(bytes => Cell { bytes }) }
}

pub fn beside(id: Int, side: Int) -> Int? {
  row = id / 6 + [-1, 1, 0, 0][side]
  column = id % 6 + [0, 0, -1, 1][side]
  if 0 <= row < 6 and 0 <= column < 6 { row * 6 + column } else { none }
}

pub fn back(side: Int) -> Int { [1, 0, 3, 2][side] }

pub type Wish = work | send(Int) | receive(Int) | draw | stop

pub fn Cell.wish(self) -> Wish {
  byte = Int(@bytes.get(@at) else return :stop)
  if byte >= 240 or 88 <= byte < 120 { return :stop }
  if byte >= 128 { return :work }
  if byte == 127 { return :draw }
  if byte % 8 == 7 and @at + 1 == @bytes.size { return :stop }
  if byte % 8 >= 4 { :work } else if byte >= 120 { :send(byte % 8) } else { :receive(byte % 8) }
}

// Returns the neighbor that this one needs, if that neighbor isn't ready for it.
pub fn Plain.blocker(self, id: Int) -> Int? {
  match @cells[id].wish() {
    :send(side) => {
      other = try beside(id, side)
      if @cells[other].wish() == :receive(back(side)) { none } else { other }
    }
    :receive(side) => {
      other = try beside(id, side)
      if @cells[other].wish() == :send(back(side)) { none } else { other }
    }
    else => none
  }
}

// Runs one cycle from a snapshot, and returns what the beam took.
pub fn Plain.step(edit self, with_beam: Bool) -> Int? {
  before = copy self
  var drawn: Int? = none
  for id, cell in before.cells {
    edit next = @cells[id]
    match cell.wish() {
      :stop => {}
      :work => next.run(0)
      :draw if with_beam and id == 0 => {
        drawn = cell.registers[0]
        next.run(0)
      }
      :send(side) if beside(id, side) is not none and before.blocker(id) is none => {
        next.sent[side].push(cell.registers[0])
        next.run(0)
      }
      :receive(side) if beside(id, side) is some(other) and before.blocker(id) is none => {
        next.received[side].push(before.cells[other].registers[0])
        next.run(before.cells[other].registers[0])
      }
      else => next.waited += 1
    }
  }

  drawn
}

fn Cell.run(edit self, heard: Int) {
  byte = Int(@bytes[@at])
  a = @registers[0]
  @at += 1
  if byte >= 128 {
    kind = byte / 16 - 8
    if kind >= 5 { @registers[kind - 4] = (@registers[kind - 4] + 255) % 256 }
    tests = [true, a == 0, a != 0, a > 127, a <= 127, @registers[1] != 0, @registers[2] != 0]
    if tests[kind] {
      @at = byte % 16
      return
    }
  } else if byte >= 120 {
    if 4 <= byte % 8 <= 6 { @registers[byte % 8 - 4] = a }
  } else {
    var b = heard
    if 4 <= byte % 8 <= 6 { b = @registers[byte % 8 - 4] }
    if byte % 8 == 7 {
      b = Int(@bytes[@at])
      @at += 1
    }

    power = 2.pow(min(b, 8))
    answers = [
      b,
      a + b,
      a - b,
      a * b,
      a & b,
      a | b,
      a ^ b,
      a * power,
      a / power,
      min(a, b),
      max(a, b),
    ]
    @registers[0] = answers[byte / 8].floor_mod(256)
  }

  if @at == @bytes.size { @at = 0 }
}

// Random bytes seldom talk to each other, so this writes both halves of each pass. The passes are
// in one order for everybody, so they keep flowing until some programs are damaged on purpose.
pub fn random_programs(seed: u64) -> Programs {
  var rng = random.new(seed), programs: Programs = List.filled(36, [])
  size = 2 + rng.below(5)
  for _ in 0..rng.below(8 * size * size) {
    id = rng.below(size) * 6 + rng.below(size)
    side = rng.below(4)
    if programs[id].size > 13 { continue }
    operation = u8(8 * rng.below(11))
    match rng.below(6) {
      0 => programs[id].extend([operation + 7, u8(rng.below(256))])
      1 => programs[id].push([operation + 4, 124][rng.below(2)] + u8(rng.below(3)))
      2 if id == 0 => programs[id].push(127)
      else => if beside(id, side) is some(other) and programs[other].size <= 13 {
        programs[id].push(120 + u8(side))
        programs[other].push(operation + u8(back(side)))
      }
    }
  }

  programs[0].push(127)
  for _ in 0..rng.below(3) * rng.below(8) {
    edit bytes = programs[rng.below(size) * 6 + rng.below(size)]
    if bytes.size > 0 { bytes[rng.below(bytes.size)] = u8(rng.below(256)) }
  }

  programs
}
