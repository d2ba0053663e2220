// A target picture: the beam's timing, its own colors, and its pixels.
import ./bands { Bands }
import ./palette { Palette }
import ./pixel { Pixel }

// The beam's timers have 16 bits.
pub type Cycles = Int where 0 <= it <= 65_535
pub type Pace = Int where 1 <= it <= 65_535

pub data Timing {
  lead: Cycles = 16,  // before the first pixel
  pace: Pace = 4,     // from one pixel to the next
  blank: Cycles = 0,  // extra, between rows
}

// Every row has the same number of pixels. A pixel's position counts along them from the top left.
pub data Picture { timing: Timing, palette: Palette, width: Size, height: Size, bands: Bands }

// Its colors, with the rows end to end.
pub spec fn Picture.pixels(self) -> [Pixel] {
  opaque

  require @width > 0
  claim result.size == @height * @width
  claim every at in 0..result.size { result[at] == @pixel(at) }

  range_list(0, @height * @width).map(at => @pixel(at))
}

pub spec fn Picture.pixel(self, position: Int) -> Pixel {
  require @width > 0

  band_size = bands.rows_per_band(@width) * @width
  @bands.pushed(position / band_size).get(position % band_size) else 0
}

pub fn Picture.color_at(self, position: Size) -> Pixel {
  require @width > 0
  claim result == @pixel(position)

  band_size = bands.rows_per_band(@width) * @width
  var color: [Pixel; 1] = [0]
  @bands.read(@bands.ids[position / band_size], position % band_size, edit color)
  color[0]
}

// Words a position as the report and the log show it.
pub fn Picture.place_of(self, position: Size) -> Text {
  (row, column) = @row_and_column(position)
  "row {row}, column {column}"
}

fn Picture.row_and_column(self, position: Size) -> (Size, Size) {
  claim result.0 * @width + result.1 == position and result.1 < @width

  (position / @width, position % @width)
}
