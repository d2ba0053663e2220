// What the viewer saw, with the rows end to end. The machine itself has no picture memory.
//
// Pixels that repeat earlier ones are only noted as that, so they take no time or memory until
// they're read.
import ./bands { Bands, most_band_pixels }
import ./pixel { Pixel }

// The pixels from `start` to the next piece. With a period, they go round that many pixels of the
// screen from `source` on. With none, they're the fresh pixels from `source` on.
data Piece { start: Size, source: Size, period: Size? }

pub type Screen { pub readonly size: Size = 0, pieces: List<Piece> = [], fresh: Tape = Tape {} }

pub fn Screen.new() -> Screen { Screen {} }

pub fn Screen.extend(edit self, pixels: [Pixel]) {
  claim @size == old @size + pixels.size

  if pixels.is_empty() { return }
  if not (@pieces.last() is some(last) and last.period is none) {
    @pieces.push(Piece { start: @size, source: @fresh.size(), period: none })
  }

  @fresh.extend(pixels)
  @size += pixels.size
}

// Adds the `size` pixels that begin at `source`, so many times over.
pub fn Screen.repeat(edit self, source: Size, size: Size, times: Size) {
  require size > 0, times > 0, source + size <= @size

  start = @size
  @size += size * times

  // One copy that carries on from another joins it, as long as it's of pixels from before both.
  if times == 1 and edit @pieces.last() is some(last) and last.period is some(period) {
    if period == start - last.start == source - last.source and source + size <= last.start {
      last.period = period + size
      return
    }
  }

  @pieces.push(Piece { start, source, period: size })
}

// Fills the buffer with the pixels from this position on.
pub fn Screen.read(self, position: Size, edit buffer: [Pixel]) {
  require position + buffer.size <= @size

  var index = @piece_at(position), done: Size = 0
  while done < buffer.size {
    piece = @pieces[index]
    offset = position + done - piece.start
    end = min(@end_of(index) - position, buffer.size)
    if piece.period is some(period) {
      @read_round(piece.source, period, offset % period, edit buffer[done..end])
    } else {
      @fresh.read(piece.source + offset, edit buffer[done..end])
    }

    (index, done) = (index + 1, end)
  }
}

// Reads one period, from partway through it, and doubles that until the buffer is full.
fn Screen.read_round(self, source: Size, period: Size, phase: Size, edit buffer: [Pixel]) {
  turn = min(period - phase, buffer.size)
  var done = min(period, buffer.size)
  @read(source + phase, edit buffer[..turn])
  if turn < done { @read(source, edit buffer[turn..done]) }
  while done < buffer.size {
    more = min(done, buffer.size - done)
    buffer.copy_items(0, done, more)
    done += more
  }
}

// Returns the first position in this one's piece that's sure to have the same `size` pixels.
pub fn Screen.origin(self, position: Size, size: Size) -> Size {
  index = @piece_at(position)
  piece = @pieces[index]
  period = piece.period else return position
  if position + size > @end_of(index) { return position }
  piece.start + (position - piece.start) % period
}

fn Screen.piece_at(self, position: Size) -> Int {
  @pieces.partition_point(piece => piece.start <= position) - 1
}

fn Screen.end_of(self, index: Int) -> Size { @pieces.get(index + 1)?.start else @size }

// A list of pixels that's packed as it grows.
type Tape { full: Bands = Bands.new(), tail: List<Pixel> = [] }

fn Tape.size(self) -> Size { @full.ids.size * most_band_pixels + @tail.size }

fn Tape.extend(edit self, pixels: [Pixel]) {
  @tail.extend(pixels)
  while @tail.size >= most_band_pixels {
    @full.push(@tail[..most_band_pixels])
    @tail.remove_range(0, most_band_pixels)
  }
}

fn Tape.read(self, position: Size, edit buffer: [Pixel]) {
  var done: Size = 0
  while done < buffer.size {
    (band, offset) = ((position + done) / most_band_pixels, (position + done) % most_band_pixels)
    size = min(buffer.size - done, most_band_pixels - offset)
    if @full.ids.get(band) is some(id) {
      @full.read(id, offset, edit buffer[done..done + size])
    } else {
      buffer[done..done + size].copy_from(@tail[offset..offset + size])
    }

    done += size
  }
}
