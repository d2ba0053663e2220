// Gathers the lines of a picture into large writes, in a buffer that vectors can overshoot into.

// After a band, the buffer is written out if it has this much. Files and pipes take smaller writes
// more slowly.
const write_size = 256 * 1024

// Only very wide rows make a band longer than this, which is then written out in parts.
const most_bytes = write_size + 768 * 1024

// How much may be put between two calls of make_room.
const room = 2048

pub type Page {
  bytes: List<u8>,
  size: Size = 0,
  band_start: Size? = none,  // where the last band's lines are, if they're all still there
  band_size: Size = 0,
  copies_end: Size = 0,  // the buffer is all copies of those lines up to here, even once written
}

pub fn Page.new() -> Page { Page { bytes: List.filled(most_bytes + room, u8(0)) } }

// Copies the whole block, which takes no branch, and keeps its first `size` bytes.
pub inline fn Page.put<n>(edit self, block: [u8; n], size: Size) {
  @bytes[@size..@size + n].copy_from(block)
  @size += size
}

pub inline fn Page.make_room<E>(edit self, write: fn([u8]) fails E) {
  if @size > most_bytes {
    @flush(write)
    @band_start = none
  }
}

pub fn Page.begin_band(edit self) { (@band_start, @copies_end) = (@size, 0) }

pub fn Page.end_band<E>(edit self, write: fn([u8]) fails E) {
  if @band_start is some(start) { @band_size = @size - start }
  if @size >= write_size { @flush(write) }
}

// Begins a band with the last one's lines, or returns false if they're gone.
pub fn Page.repeat_band(edit self) -> Bool {
  start = @band_start else return false
  if @size >= @copies_end { @bytes.copy_items(start, @size, @band_size) }
  if @size == @copies_end { @copies_end += @band_size }
  @band_start = @size
  @size += @band_size
  true
}

pub inline fn Page.flush<E>(edit self, write: fn([u8]) fails E) {
  write(@bytes[..@size])
  @size = 0
}
