// The beam, which sweeps the screen on its own schedule and never waits.
import ./grid
import ./machine { Machine }
import ./picture { Timing }
import ./pixel { Pixel, late }
import ./screen { Screen }

// Returns the cycle on which the beam needs a pixel.
pub fn due_cycle(timing: Timing, width: Size, column: Size, row: Size) -> Int {
  timing.lead + row * (width * timing.pace + timing.blank) + column * timing.pace
}

// Runs a new machine for one frame, which ends with the last pixel's cycle.
pub fn sweep(edit machine: Machine, timing: Timing, width: Size, height: Size) -> Screen {
  require machine.cycle == 0, width > 0
  claim result.size == height * width
  claim if height > 0 {
    machine.cycle
      == timing.lead + (height * width - 1) * timing.pace + (height - 1) * timing.blank + 1
  }

  var screen = Screen.new()
  for row in 0..height {
    for column in 0..width {
      machine.run_until(due_cycle(timing, width, column, row))

      // The beam is on time for every pixel, whatever the programs have done.
      prove machine.cycle == timing.lead + (row * width + column) * timing.pace + row * timing.blank
      screen.extend([take_pixel(edit machine)])
    }
  }

  screen
}

// The beam has four wires, so the color is the value's low four bits.
fn take_pixel(edit machine: Machine) -> Pixel {
  claim machine.cycle == old machine.cycle + 1
  claim (result == late) == ((old machine).instruction(grid.corner) != :put(:beam))
  claim if result != late { result == (old machine).processors[grid.corner].a % 16 }

  value = machine.meet_beam() else return late
  value % pixel.color_count
}
