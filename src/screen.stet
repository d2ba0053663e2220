// What the viewer saw, with the rows end to end. The machine itself has no picture memory.
//
// Pixels that repeat earlier ones are only noted as that, so they take no time or memory until
// they're read.
import ./bands { Bands, most_band_pixels }
import ./remainders
import ./pixel { Pixel }

// The pixels from `start` to the next piece. With a period, they go round that many pixels of the
// screen from `source` on. With none, they're the fresh pixels from `source` on.
data Piece { start: Size, source: Size, period: Size? }

// Pixels up to `end` are what this piece says they are.
spec fn Piece.describes(self, end: Int, pixels: [Pixel], fresh: Tape) -> Bool {
  opaque

  @start < end <= pixels.size and match @period {
    some(period) => period > 0
      and @source + period <= @start
      and every at in @start..end { pixels[at] == pixels[@source + (at - @start) % period] }
    none => @source + end - @start <= fresh.pixels.size
      and every at in @start..end { pixels[at] == fresh.pixels[@source + at - @start] }
  }
}

pub type Screen {
  pub readonly size: Size = 0,
  pub readonly pixels: ProofOnly<List<Pixel>> = proof_only([]),  // all of them, written out
  pieces: List<Piece> = [],
  fresh: Tape = Tape {},
}
  claim @pixels.size == @size
  claim if @pieces.is_empty() { @size == 0 } else { @pieces[0].start == 0 }
  claim every index, piece in @pieces {
    piece.describes(end_in(@pieces, index, @size), @pixels, @fresh)
  }
  claim if @pieces.last() is some(last) and last.period is none {
    last.source + @size - last.start == @fresh.pixels.size
  }

spec fn end_in(pieces: [Piece], index: Int, size: Int) -> Int {
  if 0 <= index < pieces.size - 1 { pieces[index + 1].start } else { size }
}

pub fn Screen.new() -> Screen {
  claim result.size == 0

  Screen {}
}

pub fn Screen.extend(edit self, pixels: [Pixel]) {
  claim @size == old @size + pixels.size and @pixels == old @pixels + pixels

  if pixels.is_empty() { return }
  if not (@pieces.last() is some(last) and last.period is none) {
    @pieces.push(Piece { start: @size, source: @fresh.size(), period: none })
  }

  @fresh.extend(pixels)
  @size += pixels.size
  @pixels = proof_only(@pixels + pixels)
}

// Adds the `size` pixels that begin at `source`, so many times over.
pub fn Screen.repeat(edit self, source: Size, size: Size, times: Size) {
  require size > 0, times > 0, source + size <= @size
  claim @size == old @size + size * times
  claim every at in 0..old @size { @pixels[at] == (old @pixels)[at] }
  claim every at in old @size..@size {
    @pixels[at] == (old @pixels)[source + (at - old @size) % size]
  }

  start = @size
  @size += size * times
  @pixels = proof_only(repeated(@pixels, source, size, @size))

  // One copy that carries on from another joins it, as long as it's of pixels from before both.
  if times == 1 and edit @pieces.last() is some(last) and last.period is some(period) {
    if period == start - last.start == source - last.source and source + size <= last.start {
      last.period = period + size
      return
    }
  }

  @pieces.push(Piece { start, source, period: size })
}

spec fn repeated(pixels: [Pixel], source: Size, period: Size, end: Int) -> [Pixel] {
  opaque

  require period > 0, source + period <= pixels.size <= end
  claim result.size == end
  claim every at in 0..pixels.size { result[at] == pixels[at] }
  claim every at in pixels.size..end { result[at] == pixels[source + (at - pixels.size) % period] }

  pixels + range_list(0, end - pixels.size).map(offset => pixels[source + offset % period])
}

// Fills the buffer with the pixels from this position on.
pub fn Screen.read(self, position: Size, edit buffer: [Pixel]) {
  require position + buffer.size <= @size
  claim every at in 0..buffer.size { buffer[at] == @pixels[position + at] }

  var index = @piece_at(position), done: Size = 0
  while done < buffer.size {
    invariant every at in 0..done { buffer[at] == @pixels[position + at] }
    invariant if done < buffer.size {
      0 <= index < @pieces.size
        and @pieces[index].start <= position + done < end_in(@pieces, index, @size)
    }

    piece = @pieces[index]
    offset = position + done - piece.start
    end = min(@end_of(index) - position, buffer.size)
    if piece.period is some(period) {
      @read_round(piece.source, period, offset % period, edit buffer[done..end])
      prove every at in done..end { buffer[at] == @pixels[position + at] } by {
        remainders.remainder_moves_on(offset, at - done, period)
      }
    } else {
      @fresh.read(piece.source + offset, edit buffer[done..end])
    }

    (index, done) = (index + 1, end)
  }
}

// Reads one period, from partway through it, and doubles that until the buffer is full.
fn Screen.read_round(self, source: Size, period: Size, phase: Size, edit buffer: [Pixel]) {
  proved require phase < period and source + period <= @size
  claim every at in 0..buffer.size { buffer[at] == @pixels[source + (phase + at) % period] }

  turn = min(period - phase, buffer.size)
  var done = min(period, buffer.size)
  @read(source + phase, edit buffer[..turn])
  if turn < done { @read(source, edit buffer[turn..done]) }
  prove every at in 0..done { buffer[at] == @pixels[source + (phase + at) % period] }

  while done < buffer.size {
    invariant done == buffer.size or (done < buffer.size and done % period == 0)

    more = min(done, buffer.size - done)
    buffer.copy_items(0, done, more)

    done += more
  }
}

// Returns the first position in this one's piece that's sure to have the same `size` pixels.
pub fn Screen.origin(self, position: Size, size: Size) -> Size {
  require position + size <= @size
  claim result <= position
  claim every at in 0..size { @pixels[result + at] == @pixels[position + at] }

  index = @piece_at(position)
  piece = @pieces[index]
  period = piece.period else return position
  if position + size > @end_of(index) { return position }
  first = piece.start + (position - piece.start) % period
  prove every at in 0..size { @pixels[first + at] == @pixels[position + at] } by {
    remainders.remainder_moves_on(position - piece.start, at, period)
  }

  first
}

fn Screen.piece_at(self, position: Size) -> Int {
  claim if @size > 0 {
    0 <= result < @pieces.size and @pieces[result].start <= position
  }

  claim if position < @size { position < end_in(@pieces, result, @size) }

  @pieces.partition_point(piece => piece.start <= position) - 1
}

fn Screen.end_of(self, index: Int) -> Size { @pieces.get(index + 1)?.start else @size }

// A list of pixels that's packed as it grows.
type Tape {
  full: Bands = Bands.new(),
  tail: List<Pixel> = [],
  pixels: ProofOnly<List<Pixel>> = proof_only([]),
}
  claim @tail.size < most_band_pixels and are_kept(@pixels, @full, @tail)

spec fn are_kept(pixels: [Pixel], full: Bands, tail: [Pixel]) -> Bool {
  packed = full.ids.size * most_band_pixels
  pixels.size == packed + tail.size
    and (every at in 0..tail.size { tail[at] == pixels[packed + at] })
    and every band in 0..full.ids.size {
      full.pushed(band).size == most_band_pixels and every at in 0..most_band_pixels {
        full.pushed(band)[at] == pixels[band * most_band_pixels + at]
      }
    }
}

fn Tape.size(self) -> Size { @full.ids.size * most_band_pixels + @tail.size }

fn Tape.extend(edit self, pixels: [Pixel]) {
  claim @pixels == old @pixels + pixels

  @pixels = proof_only(@pixels + pixels)
  @tail.extend(pixels)
  while @tail.size >= most_band_pixels {
    @full.push(@tail[..most_band_pixels])
    @tail.remove_range(0, most_band_pixels)
  }
}

fn Tape.read(self, position: Size, edit buffer: [Pixel]) {
  proved require position + buffer.size <= @pixels.size
  claim every at in 0..buffer.size { buffer[at] == @pixels[position + at] }

  var done: Size = 0
  while done < buffer.size {
    (band, offset) = ((position + done) / most_band_pixels, (position + done) % most_band_pixels)
    size = min(buffer.size - done, most_band_pixels - offset)
    if @full.ids.get(band) is some(id) {
      @full.read(id, offset, edit buffer[done..done + size])
    } else {
      buffer[done..done + size].copy_from(@tail[offset..offset + size])
    }

    done += size
  }
}
