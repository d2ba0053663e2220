// Looks at the result or the target one band of rows at a time, so that neither is ever unpacked.
import ./bands
import ./picture { Picture }
import ./pixel { Pixel, lanes }
import ./remainders
import ./screen { Screen }

type Subject = drawn(read Screen) | wanted(read Picture)

spec fn Subject.pixels(self) -> [Pixel] {
  match self {
    :drawn(screen) => screen.pixels
    :wanted(target) => if target.width > 0 { target.pixels() } else { [] }
  }
}

// The pixels that it keeps at an origin begin with these.
spec fn Subject.keeps(self, origin: Int, pixels: [Pixel], size: Int) -> Bool {
  0 <= size <= pixels.size and match self {
    :drawn(screen) => 0 <= origin <= screen.size - size
      and every at in 0..size { pixels[at] == screen.pixels[origin + at] }
    :wanted(target) => size <= target.bands.pixels_of(origin).size
      and every at in 0..size { pixels[at] == target.bands.pixels_of(origin)[at] }
  }
}

pub type Window {
  subject: Subject,
  pub readonly width: Size,
  pub readonly height: Size,
  pub readonly pixels: List<Pixel>,  // the band's rows end to end, and then a vector to spare
  pub readonly first_row: Size = 0,
  pub readonly rows: Size = 0,
  origin: Int = 0,  // where the subject keeps those pixels
}
  claim @width > 0
  claim if @subject is :wanted(target) { target.width == @width and target.height == @height }
  claim @subject.keeps(@origin, @pixels, @rows * @width)

// All that it can be moved over.
pub spec fn Window.whole(self) -> [Pixel] { @subject.pixels() }

pub spec fn Window.shows(self, position: Int, size: Int) -> Bool {
  0 <= position
    and 0 <= size <= @pixels.size
    and position + size <= @whole().size
    and every at in 0..size { @pixels[at] == @whole()[position + at] }
}

pub fn Window.on_result(screen: Screen, target: Picture) -> Window {
  claim result.whole() == screen.pixels and result.rows == 0
  claim result.width == target.width and result.height == target.height

  Window.new(:drawn(screen), target)
}

pub fn Window.on_target(target: Picture) -> Window {
  claim target.width > 0 and result.whole() == target.pixels() and result.rows == 0
  claim result.width == target.width and result.height == target.height

  Window.new(:wanted(target), target)
}

fn Window.new(subject: Subject, target: Picture) -> Window {
  proved require if subject is :wanted(own) {
    own.width == target.width and own.height == target.height
  }

  size = min(bands.rows_per_band(target.width), target.height) * target.width
  Window {
    subject,
    width: target.width,
    height: target.height,
    pixels: List<Pixel>.filled(size + lanes, 0),
  }
}

pub fn Window.band_count(self) -> Size { @height.ceil_div(bands.rows_per_band(@width)) }

// Returns false if the band is known to look like the one before, whose results can be used again.
pub fn Window.move_to(edit self, band: Size) -> Bool {
  claim @whole() == (old self).whole() and @width == old @width and @height == old @height
  claim @first_row == band * bands.rows_per_band(@width)
  claim @rows == min(bands.rows_per_band(@width), @height - @first_row)
  claim @shows(@first_row * @width, @rows * @width)
  claim result or (@pixels == old @pixels and @rows == old @rows)

  most_rows = bands.rows_per_band(@width)
  @first_row = band * most_rows
  rows = min(most_rows, @height - @first_row)
  origin = match @subject {
    :drawn(screen) => screen.origin(@first_row * @width, rows * @width)
    :wanted(target) => Int(target.bands.ids[band])
  }

  prove if @subject is :wanted(target) {
    every at in 0..rows * @width {
      target.pixel(@first_row * @width + at) == (target.bands.pixels_of(origin).get(at) else 0)
    }
  }

  if origin == @origin and rows == @rows { return false }
  (@origin, @rows) = (origin, rows)
  match @subject {
    :drawn(screen) => screen.read(origin, edit @pixels[..rows * @width])
    :wanted(target) => target.bands.read(u32(origin), 0, edit @pixels[..rows * @width])
  }

  true
}
