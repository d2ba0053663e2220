// The beam, which sweeps the screen on its own schedule and never waits.
import ./machine { Machine }
import ./picture { Color, Timing }

pub type Pixel = drawn(Color) | late

// What the viewer saw. The machine itself has no picture memory.
pub type Screen = List<List<Pixel>>

// Returns the cycle on which the beam needs a pixel.
pub fn due_cycle(timing: Timing, width: Size, column: Size, row: Size) -> Int {
  timing.lead + row * (width * timing.pace + timing.blank) + column * timing.pace
}

// Runs a new machine for one frame, which ends with the last pixel's cycle.
pub fn sweep(edit machine: Machine, timing: Timing, width: Size, height: Size) -> Screen {
  require machine.cycle == 0, width > 0

  var screen = List<List<Pixel>>()
  for row in 0..height {
    var pixels = List<Pixel>()
    for column in 0..width {
      machine.run_until(due_cycle(timing, width, column, row))
      pixels.push(take_pixel(edit machine))
    }

    screen.push(pixels)
  }

  screen
}

// The beam has four wires, so the color is the value's low four bits.
fn take_pixel(edit machine: Machine) -> Pixel {
  value = machine.meet_beam() else return :late
  :drawn(value % picture.color_count)
}
