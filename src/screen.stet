// What the viewer saw, with the rows end to end. The machine itself has no picture memory.
import ./pixel { Pixel }

pub type Screen { pub readonly size: Size = 0, pixels: List<Pixel> = [] }

pub fn Screen.new() -> Screen { Screen {} }

pub fn Screen.extend(edit self, pixels: [Pixel]) {
  @pixels.extend(pixels)
  @size += pixels.size
}

// Fills the buffer with the pixels from this position on.
pub fn Screen.read(self, position: Size, edit buffer: [Pixel]) {
  buffer.copy_from(@pixels[position..position + buffer.size])
}
