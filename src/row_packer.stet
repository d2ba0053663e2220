// Packs a picture's rows into bands as they're read, so that only one band is ever unpacked.
import ./bands { Bands }
import ./palette { Palette }
import ./picture { Picture, Timing }
import ./pixel { Pixel, lanes }
import ./symbols { read_bare_rows, read_colors }

pub type RowPacker {
  pub readonly width: Size,
  height: Size = 0,
  full: Bands = Bands.new(),
  band: List<Pixel>,  // the colors of the one that's being read, and then a vector to spare
  band_size: Size,    // how many it will have
  filled: Size = 0,   // how many it has so far
}

pub fn RowPacker.starting_with(row: [u8]) -> RowPacker {
  band_size = bands.rows_per_band(row.size) * row.size
  band = List<Pixel>.filled(band_size + lanes, 0)
  var packer = RowPacker { width: row.size, band, band_size }
  packer.add_row(row)
  packer
}

// Takes a row that's known to be all symbols.
pub fn RowPacker.add_row(edit self, row: [u8]) {
  read_colors(row, edit @band[@filled..@filled + @width])
  @count_rows(1)
}

// Adds some of the lines that the text begins with, if they're a row and nothing else. Returns how
// many lines and how many bytes that was.
pub inline fn RowPacker.add_bare_rows(edit self, text: [u8]) -> (Size, Size) {
  (rows, size) = read_bare_rows(text, @width, edit @band[@filled..])
  @count_rows(rows)
  (rows, size)
}

fn RowPacker.count_rows(edit self, rows: Size) {
  @height += rows
  @filled += rows * @width
  if @filled == @band_size {
    @full.push(@band[..@filled])
    @filled = 0
  }
}

pub fn RowPacker.finish(take self, timing: Timing, palette: Palette) -> Picture {
  // A byte holds two colors, so an odd last band takes one more. That's cleared of whatever an
  // earlier band or a vector left there, so that the same rows are always stored the same way.
  @band[@filled] = 0
  if @filled > 0 { @full.push(@band[..@filled.round_up(2)]) }
  Picture { timing, palette, width: @width, height: @height, bands: take @full }
}
