import random
import ./assembler
import ./picture_parser
import ./plain { Plain }
import ./plain_frame

test "each cycle is the plain machine's, whether it's stepped to or started at" (seed: u64) {
  var rng = random.new(seed)
  target = picture_parser.parse(plain_frame.random_picture(edit rng, 1 + Int(seed % 4), 3))
  programs = plain.random_programs(seed)
  var stepper = Stepper.at(programs, target, 0), model = Plain.new(programs)
  var idle = Int(target.timing.lead)
  for position in 1..=target.width * target.height {
    for left in reverse 0..=idle {
      fresh = Stepper.at(programs, target, stepper.machine.cycle)
      expect fresh.machine == stepper.machine
      expect fresh.position == stepper.position and fresh.due == stepper.due
      taken = model.step(with_beam: left == 0)
      drawn = if taken is some(value) { value % 16 } else { Int(plain_frame.late) }
      expect stepper.step().map(shown => Int(shown)) == if left == 0 { drawn } else { none }
    }

    idle = target.timing.pace
      - 1
      + if position % target.width == 0 { target.timing.blank } else { 0 }
  }

  for id, cell in model.cells { expect stepper.machine.waiting_cycles(id) == cell.waited }
}

test "starting far into a frame that repeats takes no time" {
  programs = assembler.assemble("[A1] put beam, add 1").programs
  target = picture_parser.parse("lead 0\npace 3\nblank 2\n{"1".repeat(1000)}")
  var stepper = Stepper.at(programs, target, (3002 << 40) + 3 * 709)
  expect stepper.position == (1000 << 40) + 709 and stepper.step() == 5
}
