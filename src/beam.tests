import random
import ./assembler { Programs }
import ./plain { Plain }
import ./plain_frame

fn swept(programs: Str, timing: Timing, width: Size, height: Size) -> Text {
  var machine = Machine.new(assembler.assemble(programs).programs)
  rows = plain_frame.rows_of(sweep(edit machine, timing, width, height * width), width)
  plain_frame.lines(rows, Map(), is_colored: false).join("/")
}

test "a corner that keeps up draws every value, by its low four bits" {
  expect swept("[A1] add 7, put beam", Timing { lead: 1, pace: 2 }, 3, 2) == "7e5/c3a"
}

test "a value that's one cycle late misses its pixel, and goes to the next" {
  expect swept("[A1] add 1, put beam", Timing { lead: 0, pace: 2 }, 4, 1) == "!123"
  expect swept("[A1] add 1, put beam", Timing { lead: 1, pace: 1 }, 4, 1) == "1!2!"
}

test "the blank between rows gives a slow corner time" {
  programs = "[A1] add 1, put a, put beam, put beam"
  expect swept(programs, Timing { lead: 2, pace: 1, blank: 2 }, 2, 3) == "11/22/33"
  expect swept(programs, Timing { lead: 2, pace: 1, blank: 1 }, 2, 3) == "11/!2/2!"
}

test "with no program, every pixel is late" { expect swept("", Timing {}, 2, 2) == "!!/!!" }

type Small = Int where 1 <= it <= 6

test "the screen is the one that the plain machine draws" (
  seed: u64,
  lead: Small,
  pace: Small,
  blank: Small,
  width: Small,
  height: Small,
) {
  programs = plain.random_programs(seed)
  var machine = Machine.new(programs)
  timing = Timing { lead: lead - 1, pace, blank: blank - 1 }
  screen = plain_frame.rows_of(sweep(edit machine, timing, width, height * width), width)

  var model = Plain.new(programs), idle = lead - 1, cycles = 0
  expect screen.size == height and screen.all(row => row.size == width)
  for row in screen {
    for pixel in row {
      for _ in 0..idle { _ = model.step(with_beam: false) }
      taken = model.step(with_beam: true)
      expect pixel == if taken is some(value) { u8(value & 15) } else { late }
      cycles += idle + 1
      idle = pace - 1
    }

    idle += blank - 1
  }

  expect machine.cycle == cycles
  for id, cell in model.cells { expect machine.waiting_cycles(id) == cell.waited }
}

fn expect_plain_sweep(programs: Programs, timing: Timing, width: Size, height: Size) {
  var machine = Machine.new(programs), model = Machine.new(programs)
  screen = sweep(edit machine, timing, width, height * width)
  expect plain_frame.rows_of(screen, width) == plain_frame.sweep(edit model, timing, width, height)
  expect machine == model
}

fn random_timing(edit rng: random.Rng) -> Timing {
  Timing { lead: rng.below(40), pace: 1 + rng.below(8), blank: rng.below(2) * rng.below(6) }
}

test "a long frame ends as it does if every cycle is run" (seed: u64) {
  var rng = random.new(seed)
  width = 1 + rng.below([8, 70, 600][rng.below(3)])
  programs = plain.random_programs(seed)
  expect_plain_sweep(programs, random_timing(edit rng), width, 1 + rng.below(3000) / width)
}

test "a frame that's cut short, even within a row, ends as it does if every cycle is run" (
  seed: u64,
) {
  var rng = random.new(seed)
  (timing, width) = (random_timing(edit rng), 1 + rng.below([8, 600][rng.below(2)]))
  size = rng.below([2 * width, 3000][rng.below(2)])
  var machine = Machine.new(plain.random_programs(seed))
  var model = copy machine
  pixels = plain_frame.rows_of(sweep(edit machine, timing, width, size), 1)
  expect pixels.size == size
  for position, drawn in pixels {
    model.run_until(timing.lead + position * timing.pace + position / width * timing.blank)
    expect drawn == [if model.meet_beam() is some(value) { value % 16 } else { late }]
  }

  expect machine == model
}

// Like an odometer's wheels, each of these moves far less often than the one before, and what it
// counts reaches the picture only now and then. The last may stop or deadlock.
fn random_odometer(edit rng: random.Rng) -> Programs {
  mask = [0, 1, 4, 255][rng.below(4)]
  ending = ["", "", "halt", "get left"][rng.below(4)]
  assembler.assemble("""
    [A1] {["get", "add", "xor"][rng.below(3)]} right, put beam
    [B1] get {rng.below(256)}, put x, get right, again: put left, loopx again
    [C1] get {1 + rng.below(6)}, put x, get right, again: put left, loopx again
    [D1] top: get y, add {1 + rng.below(64)}, put y, and {mask}, put left, get y, jpos top, {ending}
    """).programs
}

test "a frame with processors that seldom move ends as it does if every cycle is run" (seed: u64) {
  var rng = random.new(seed)
  width = 1 + rng.below([70, 2000][rng.below(2)])
  expect_plain_sweep(random_odometer(edit rng), random_timing(edit rng), width, 8000 / width)
}

test "a frame that repeats takes no time, however long it is" {
  var machine = Machine.new(assembler.assemble("[A1] put beam, add 1").programs)
  timing = Timing { lead: 0, pace: 3, blank: each(0, 2) }
  expect sweep(edit machine, timing, 1000, 1000 << 40).size == 1000 << 40
  expect machine.activity[0].worked == (2000 << 40) - 1
}

test "a frame is the same if its traces don't fit, and are forgotten" {
  programs = assembler.assemble(
    "[A1] add 1, put beam\n[B1 C1] top: mul 5, add 3, jneg top, loopx top"
  ).programs
  expect_plain_sweep(programs, Timing { pace: 4001, blank: 1 }, 5, 4)
  expect_plain_sweep(programs, Timing { pace: 40_000 }, 3, 1)
}

test "a leg isn't replayed once a processor that stayed blocked in it has moved on" {
  programs = assembler.assemble("""
    [A1] top: put beam, loopx top, loopy top, put right
    [B1] get left, spin: jmp spin
    """).programs
  var machine = Machine.new(programs)
  _ = sweep(edit machine, Timing { pace: 8 }, 256, 1024 * 256)
  expect machine.waiting_cycles(1) == 524_299
}

test "a frame is the same if a processor sleeps through hundreds of pixels, and then wakes" (
  seed: u64,
) {
  var rng = random.new(seed)
  ending = ["spin: jmp spin", "halt", "put down"][rng.below(3)]
  programs = assembler.assemble("""
    [A1] get {1 + rng.below(6)}, put y, top: put beam, loopx top, loopy top, put right
    [B1] {"get left, ".repeat(1 + rng.below(2))} {ending}
    [B2] add up
    """).programs
  width = 1 + rng.below(300)
  expect_plain_sweep(programs, random_timing(edit rng), width, 6000 / width)
}

test "the blanks stay in their places after the traces are forgotten" {
  programs = assembler.assemble("""
    [A1] add 1, put beam
    [B1] top: mul 5, add 1, jneg top, loopx top, xor 1
    [C1] top: mul 5, add 3, jneg top, loopx top, xor 2
    """).programs
  expect_plain_sweep(programs, Timing { pace: 40, blank: 3 }, 10, 50_000)
}
