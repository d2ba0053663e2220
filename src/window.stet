// Looks at the result or the target one band of rows at a time, so that neither is ever unpacked.
import ./bands
import ./picture { Picture }
import ./pixel { Pixel, lanes }
import ./screen { Screen }

type Subject = drawn(read Screen) | wanted(read Picture)

pub type Window {
  subject: Subject,
  pub readonly width: Size,
  height: Size,
  pub readonly pixels: List<Pixel>,  // the band's rows end to end, and then a vector to spare
  pub readonly first_row: Size = 0,
  pub readonly rows: Size = 0,
  origin: Int = 0,  // where the subject keeps those pixels
}

pub fn Window.on_result(screen: Screen, target: Picture) -> Window {
  Window.new(:drawn(screen), target)
}

pub fn Window.on_target(target: Picture) -> Window { Window.new(:wanted(target), target) }

fn Window.new(subject: Subject, target: Picture) -> Window {
  size = min(bands.rows_per_band(target.width), target.height) * target.width
  Window {
    subject,
    width: target.width,
    height: target.height,
    pixels: List<Pixel>.filled(size + lanes, 0),
  }
}

pub fn Window.band_count(self) -> Size { @height.ceil_div(bands.rows_per_band(@width)) }

// Returns false if the band is known to look like the one before, whose results can be used again.
pub fn Window.move_to(edit self, band: Size) -> Bool {
  most_rows = bands.rows_per_band(@width)
  @first_row = band * most_rows
  rows = min(most_rows, @height - @first_row)
  origin = match @subject {
    :drawn(screen) => screen.origin(@first_row * @width, rows * @width)
    :wanted(target) => Int(target.bands.ids[band])
  }

  if origin == @origin and rows == @rows { return false }
  (@origin, @rows) = (origin, rows)
  match @subject {
    :drawn(screen) => screen.read(origin, edit @pixels[..rows * @width])
    :wanted(target) => target.bands.read(u32(origin), 0, edit @pixels[..rows * @width])
  }

  true
}
