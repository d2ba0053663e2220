// Remembers each leg of a frame as it's drawn, and replays it when the grid is next in that state.
//
// A processor that stayed blocked all through a leg had no say in it, so its registers needn't be
// the same. And once the whole grid has come round to where it was, the remaining laps are
// added at one go.
import masks
import ./grid { Mask }
import ./ideal { Run }
import ./pixel { lanes }
import ./screen { Screen }
import ./snapshot { Cells, Snapshot, Tally, cell_count }

// How far a frame has got.
pub data Progress { state: Snapshot, screen: Screen }

// Its pixels, its processors and its counts are all the ideal machine's.
pub spec fn Progress.is_in(self, run: Run) -> Bool {
  @state.is_in(run)
    and @state.tally.cycles == run.start(@screen.size)
    and every position in 0..@screen.size { @screen.pixels[position] == run.pixel(position) }
}

// Legs get longer as they pile up, so that programs which never repeat pay little for them.
const shortest_leg = 64
const legs_per_doubling = 256
const most_legs = 2048

data Leg {
  start: Cells,
  end: Cells,
  inputs: Cells,  // all ones in the cells that it depends on, and it changes no others
  tally: Tally,
  first_pixel: Size,
  size: Size,
  uses: Int = 1,
  next: Size,  // the leg that last came after it, which is the first to try
}

// A moment that later ones are compared with, by Brent's method of finding a cycle.
data Landmark { state: Snapshot, position: Size }

// Legs begin and end at whole steps. The beam's timing has to be the same in every step.
pub type Replayer {
  step: Size,  // in pixels
  legs: List<Leg> = [],
  latest: Size = 0,
  by_state: Map<u64, Size> = Map(),
  by_focus: Map<u64, Size> = Map(),  // the same, but for the registers of those who seldom move
  focus: Cells = every_cell,
  misses: Size = 0,  // how many legs have been drawn since the last replay
}

const every_cell: Cells = [0xff; cell_count]

pub fn Replayer.new(step: Size) -> Replayer { Replayer { step } }

// Takes the frame on to the pixel `end`. It calls draw with a number of pixels for what's new.
pub fn Replayer.cover(edit self, edit frame: Progress, end: Size, draw: fn(edit Progress, Size)) {
  var landmark = Landmark { state: frame.state, position: frame.screen.size }, replays = 0
  while frame.screen.size < end {
    index = @find(frame.state.cells) else {
      @record(edit frame, end, draw)
      replays = 0
      continue
    }

    if @legs[index].size > end - frame.screen.size {
      return draw(edit frame, end - frame.screen.size)
    }

    replays += 1
    if replays.is_power_of_two() {
      landmark = Landmark { state: frame.state, position: frame.screen.size }
    }

    @legs[index].replay(edit frame)
    @legs[index].uses += 1
    @legs[@latest].next = index
    (@latest, @misses) = (index, 0)
    if agree(frame.state.cells, landmark.state.cells, every_cell) { frame.add_laps(landmark, end) }
  }
}

fn Progress.add_laps(edit self, since: Landmark, end: Size) {
  size = @screen.size - since.position
  laps = (end - @screen.size) / size
  if laps == 0 { return }
  @screen.repeat(since.position, size, laps)
  @state.tally.add(@state.tally.after(since.state.tally), laps)
}

simd fn Leg.replay(self, edit frame: Progress) {
  edit cells = frame.state.cells
  for k in 0..cell_count { cells[k] = (@end[k] & @inputs[k]) | (cells[k] & ~@inputs[k]) }
  frame.state.tally.add(@tally, 1)
  frame.screen.repeat(@first_pixel, @size, 1)
}

// The links and the hashes only suggest a leg. It's `fits` that decides.
fn Replayer.find(self, cells: Cells) -> Size? {
  claim if result is some(index) { index < @legs.size and @legs[index].fits(cells) }

  likely = (try @legs.get(@latest)).next
  if @legs[likely].fits(cells) { return likely }
  similar = try @by_focus.get(hash(cells, @focus))
  if @legs[similar].fits(cells) { return similar }
  same = try @by_state.get(hash(cells, every_cell))
  if @legs[same].fits(cells) { same } else { none }
}

fn Leg.fits(self, cells: Cells) -> Bool { agree(cells, @start, @inputs) }

fn Replayer.record(edit self, edit frame: Progress, end: Size, draw: fn(edit Progress, Size)) {
  if @legs.size == most_legs { self = Replayer.new(@step) }
  var size = @step
  while size < shortest_leg << (@legs.size / legs_per_doubling) { size *= 2 }

  (start, first_pixel) = (frame.state, frame.screen.size)
  leg_end = min(first_pixel + size, end)

  // Now and then it stops after each step, to see whether it has come to the start of an old leg.
  @misses += 1
  is_searching = @misses.is_power_of_two() or @misses % 64 == 0
  loop {
    draw(edit frame, if is_searching { @step } else { leg_end - first_pixel })
    if frame.screen.size >= leg_end or @find(frame.state.cells) is not none { break }
  }

  tally = frame.state.tally.after(start.tally)
  @remember(Leg {
    start: start.cells,
    end: frame.state.cells,
    inputs: cells_of(tally.movers),
    tally,
    first_pixel,
    size: frame.screen.size - first_pixel,
    next: @legs.size,
  })
}

fn Replayer.remember(edit self, leg: Leg) {
  @latest = @legs.size
  @legs.push(leg)
  @by_state[hash(leg.start, every_cell)] = @latest
  @by_focus[hash(leg.start, @focus)] = @latest
  if @legs.size.is_power_of_two() { @refocus() }
}

// A processor is in focus if it moves in an eighth of the legs, counting their replays.
fn Replayer.refocus(edit self) {
  all_uses = @legs.sum(leg => leg.uses)
  var busy: Mask = 0
  for id in 0..grid.count {
    moves = @legs.sum(leg => if grid.has(leg.tally.movers, id) { leg.uses } else { 0 })
    if 8 * moves >= all_uses { busy = grid.adding(busy, id) }
  }

  if cells_of(busy) == @focus { return }
  @focus = cells_of(busy)
  @by_focus.clear()
  for index, leg in @legs { @by_focus[hash(leg.start, @focus)] = index }
}

// Picks these processors' registers, and everybody's address, which decides who is blocked.
fn cells_of(processors: Mask) -> Cells {
  var picked: Cells = [0; cell_count]
  for id in 0..grid.count {
    picked.chunk(id, 4).fill(if grid.has(processors, id) { 0xff } else { 0 })
    picked[snapshot.address_cell(id)] = 0xff
  }

  picked
}

simd fn agree(one: Cells, other: Cells, picked: Cells) -> Bool {
  var differences = [u8(0); lanes]
  for block in 0..cell_count / lanes {
    at = block * lanes
    for k in 0..lanes {
      differences[k] |= (one[at + k] ^ other[at + k]) & picked[at + k]
    }
  }

  masks.bitmask_x32(k => differences[k] != 0) == 0
}

fn hash(cells: Cells, picked: Cells) -> u64 {
  var sum: u64 = 0
  for word in 0..cell_count / 8 {
    product = (cells.load_le64(8 * word) & picked.load_le64(8 * word)) *% 0x9e37_79b9_7f4a_7c15
    sum = sum.rotate_left(23) +% product
  }

  sum
}
