import ./assembler
import ./code
import ./plain { Plain }
import ./plain_frame

fn swept(programs: Str, timing: Timing, width: Size, height: Size) -> Text {
  var machine = Machine.new(assembler.assemble(programs))
  rows = plain_frame.rows_of(sweep(edit machine, timing, width, height), width)
  plain_frame.lines(rows, is_colored: false).join("/")
}

test "a corner that keeps up draws every value, by its low four bits" {
  expect swept("[A1] add 7, put beam", Timing { lead: 1, pace: 2 }, 3, 2) == "7e5/c3a"
}

test "a value that's one cycle late misses its pixel, and goes to the next" {
  expect swept("[A1] add 1, put beam", Timing { lead: 0, pace: 2 }, 4, 1) == "!123"
  expect swept("[A1] add 1, put beam", Timing { lead: 1, pace: 1 }, 4, 1) == "1!2!"
}

test "the blank between rows gives a slow corner time" {
  programs = "[A1] add 1, put a, put beam, put beam"
  expect swept(programs, Timing { lead: 2, pace: 1, blank: 2 }, 2, 3) == "11/22/33"
  expect swept(programs, Timing { lead: 2, pace: 1, blank: 1 }, 2, 3) == "11/!2/2!"
}

test "with no program, every pixel is late" { expect swept("", Timing {}, 2, 2) == "!!/!!" }

type Small = Int where 1 <= it <= 6

test "the screen is the one that the plain machine draws" (
  seed: u64,
  lead: Small,
  pace: Small,
  blank: Small,
  width: Small,
  height: Small,
) {
  programs = plain.random_programs(seed)
  var machine = Machine.new(programs.map<code.Program>(bytes => bytes))
  timing = Timing { lead: lead - 1, pace, blank: blank - 1 }
  screen = plain_frame.rows_of(sweep(edit machine, timing, width, height), width)

  var model = Plain.new(programs), idle = lead - 1, cycles = 0
  expect screen.size == height and screen.all(row => row.size == width)
  for row in screen {
    for pixel in row {
      for _ in 0..idle { _ = model.step(with_beam: false) }
      taken = model.step(with_beam: true)
      expect pixel == if taken is some(value) { u8(value & 15) } else { late }
      cycles += idle + 1
      idle = pace - 1
    }

    idle += blank - 1
  }

  expect machine.cycle == cycles
  for id, cell in model.cells { expect machine.waiting_cycles(id) == cell.waited }
}
