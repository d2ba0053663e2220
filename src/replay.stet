// Remembers each leg of a frame as it's drawn, and replays it when the grid is next in that state.
//
// A processor that stayed blocked all through a leg had no say in it, so its registers needn't be
// the same. And once the whole grid has come round to where it was, the remaining laps are
// added at one go.
import masks
import ./echo { is_regular }
import ./grid { Mask }
import ./ideal { Run }
import ./pixel { lanes }
import ./remainders
import ./screen { Screen }
import ./snapshot { Cells, Snapshot, Tally, cell_count, holds }

// How far a frame has got.
pub data Progress { state: Snapshot, screen: Screen }

// Its pixels, its processors and its counts are all the ideal machine's.
pub spec fn Progress.is_in(self, run: Run) -> Bool {
  @state.is_in(run)
    and @state.tally.cycles == run.start(@screen.size)
    and every position in 0..@screen.size { @screen.pixels[position] == run.pixel(position) }
}

// Draws the pixels that can't be replayed, in whole steps.
pub trait Painter {
  spec can_paint(self, run: Run, step: Size) -> Bool

  paint(edit self, edit frame: Progress, count: Size, run: ProofOnly<Run>, step: ProofOnly<Size>)
    proved require @can_paint(run, step) and frame.is_in(run)
    proved require is_regular(run, step, frame.screen.size, frame.screen.size + count)
    claim @can_paint(run, step)
      and frame.is_in(run)
      and frame.screen.size == old frame.screen.size + count
}

// Legs get longer as they pile up, so that programs which never repeat pay little for them.
const shortest_leg = 64
const legs_per_doubling = 256
const most_legs = 2048

data Leg {
  start: Cells,
  end: Cells,
  inputs: Cells,  // all ones in the cells that it depends on, and it changes no others
  tally: Tally,
  first_pixel: Size,
  size: Size,
  uses: Int = 1,
  next: Size,  // the leg that last came after it, which is the first to try
}

spec fn Leg.is_of(self, run: Run, step: Size) -> Bool {
  (from, until) = (run.start(@first_pixel), run.start(@first_pixel + @size))
  @size > 0
    and is_regular(run, step, @first_pixel, @first_pixel + @size)
    and holds(@start, run.processors(from))
    and holds(@end, run.processors(until))
    and @tally.is_from(run, from)
    and until == from + @tally.cycles
    and picks(@inputs, @tally.movers)
}

// A moment that later ones are compared with, by Brent's method of finding a cycle.
data Landmark { state: Snapshot, position: Size }

spec fn Landmark.is_in(self, run: Run) -> Bool {
  @state.is_in(run) and @state.tally.cycles == run.start(@position)
}

// Legs begin and end at whole steps. The beam's timing has to be the same in every step.
pub type Replayer {
  pub readonly step: Size,  // in pixels
  legs: List<Leg> = [],
  latest: Size = 0,
  by_state: Map<u64, Size> = Map(),
  by_focus: Map<u64, Size> = Map(),  // the same, but for the registers of those who seldom move
  focus: Cells = every_cell,
  misses: Size = 0,  // how many legs have been drawn since the last replay
}

const every_cell: Cells = [0xff; cell_count]

pub spec fn Replayer.is_for(self, run: Run) -> Bool { are_of(@legs, run, @step) }

spec fn are_of(legs: [Leg], run: Run, step: Size) -> Bool {
  opaque

  every leg in legs { leg.is_of(run, step) }
}

pub fn Replayer.new(step: Size) -> Replayer {
  claim result.step == step and every run: Run { result.is_for(run) }

  Replayer { step }
}

// Takes the frame on to the pixel `end`, and has the painter draw what's new.
pub fn Replayer.cover<P: Painter>(
  edit self,
  edit frame: Progress,
  end: Size,
  edit painter: P,
  run: ProofOnly<Run>,
) {
  proved require @is_for(run) and painter.can_paint(run, @step) and frame.is_in(run)
  proved require is_regular(run, @step, frame.screen.size, end)
  claim @is_for(run) and painter.can_paint(run, @step) and @step == old @step
  claim frame.is_in(run) and frame.screen.size == end

  var landmark = Landmark { state: frame.state, position: frame.screen.size }, replays = 0
  while frame.screen.size < end {
    // The frame and the landmark are both moments of the ideal run, a whole number of steps apart.
    invariant frame.is_in(run) and is_regular(run, @step, frame.screen.size, end)
    invariant landmark.is_in(run) and is_regular(run, @step, landmark.position, end)
    invariant landmark.position <= frame.screen.size

    index = @find(frame.state.cells) else {
      @record(edit frame, end, edit painter, run)
      replays = 0
      continue
    }

    if @legs[index].size > end - frame.screen.size {
      return painter.paint(edit frame, end - frame.screen.size, run, proof_only(@step))
    }

    replays += 1
    if replays.is_power_of_two() {
      landmark = Landmark { state: frame.state, position: frame.screen.size }
    }

    @legs[index].replay(edit frame, run, proof_only(@step), proof_only(end))
    @note_replay(index)
    if agree(frame.state.cells, landmark.state.cells, every_cell) {
      frame.add_laps(landmark, end, run, proof_only(@step))
    }
  }
}

fn Replayer.note_replay(edit self, index: Size) {
  claim every run: Run {
    if (old self).is_for(run) { @is_for(run) }
  }

  @legs[index].uses += 1
  @legs[@latest].next = index
  (@latest, @misses) = (index, 0)
}

fn Progress.add_laps(
  edit self,
  since: Landmark,
  end: Size,
  run: ProofOnly<Run>,
  step: ProofOnly<Size>,
) {
  proved require @is_in(run) and is_regular(run, step, @screen.size, end)
  proved require since.is_in(run) and is_regular(run, step, since.position, end)
  proved require since.position < @screen.size
    and are_equal(@state.cells, since.state.cells, every_cell)
  claim @is_in(run)
    and is_regular(run, step, @screen.size, end)
    and @screen.size >= old @screen.size

  size = @screen.size - since.position
  laps = (end - @screen.size) / size
  if laps == 0 { return }

  lap = @state.tally.after(since.state.tally)
  proof {
    ideal.pixels_come_in_order(run, since.position, @screen.size)
    echo.laps_echo(run, step, since.position, size, laps, end, lap)
  }

  @screen.repeat(since.position, size, laps)
  @state.tally.add(lap, laps)
}

simd fn Leg.replay(
  self,
  edit frame: Progress,
  run: ProofOnly<Run>,
  step: ProofOnly<Size>,
  end: ProofOnly<Size>,
) {
  spec position = old frame.screen.size
  proved require @is_of(run, step)
    and frame.is_in(run)
    and are_equal(frame.state.cells, @start, @inputs)
  proved require is_regular(run, step, position, end) and position + @size <= end
  claim frame.is_in(run) and frame.screen.size == position + @size
  claim is_regular(run, step, frame.screen.size, end)

  proof {
    echo.regular_gaps_are_the_same(
      run,
      step,
      @first_pixel,
      @first_pixel + @size,
      position,
      end,
      @size,
    )
    echo.a_leg_echoes(run, @first_pixel, position, @size, @tally, @tally.movers)
  }

  copy_picked(edit frame.state.cells, @end, @inputs)
  frame.state.tally.add(@tally, 1)
  frame.screen.repeat(@first_pixel, @size, 1)
}

inline fn copy_picked(edit cells: Cells, from: Cells, picked: Cells) {
  claim every k in 0..cell_count {
    (picked[k] != 0xff or cells[k] == from[k]) and (picked[k] != 0 or cells[k] == (old cells)[k])
  }

  for k in 0..cell_count { cells[k] = (from[k] & picked[k]) | (cells[k] & ~picked[k]) }
}

// The links and the hashes only suggest a leg. It's `fits` that decides.
fn Replayer.find(self, cells: Cells) -> Size? {
  claim if result is some(index) {
    index < @legs.size and are_equal(cells, @legs[index].start, @legs[index].inputs)
  }

  likely = (try @legs.get(@latest)).next
  if @legs[likely].fits(cells) { return likely }
  similar = try @by_focus.get(hash(cells, @focus))
  if @legs[similar].fits(cells) { return similar }
  same = try @by_state.get(hash(cells, every_cell))
  if @legs[same].fits(cells) { same } else { none }
}

fn Leg.fits(self, cells: Cells) -> Bool { agree(cells, @start, @inputs) }

fn Replayer.record<P: Painter>(
  edit self,
  edit frame: Progress,
  end: Size,
  edit painter: P,
  run: ProofOnly<Run>,
) {
  proved require @is_for(run) and painter.can_paint(run, @step) and frame.is_in(run)
  proved require is_regular(run, @step, frame.screen.size, end) and frame.screen.size < end
  claim @is_for(run) and painter.can_paint(run, @step) and @step == old @step
  claim frame.is_in(run) and is_regular(run, @step, frame.screen.size, end)
  claim frame.screen.size > old frame.screen.size

  if @legs.size == most_legs { self = Replayer.new(@step) }
  proof echo.regular_pixels_are_whole_steps(run, @step, frame.screen.size, end)
  var size = @step
  while size < shortest_leg << (@legs.size / legs_per_doubling) {
    invariant size > 0 and size % @step == 0

    size *= 2
  }

  (start, first_pixel) = (frame.state, frame.screen.size)
  leg_end = min(first_pixel + size, end)

  // Now and then it stops after each step, to see whether it has come to the start of an old leg.
  @misses += 1
  is_searching = @misses.is_power_of_two() or @misses % 64 == 0
  loop {
    invariant first_pixel <= frame.screen.size < leg_end
      and is_regular(run, @step, frame.screen.size, leg_end)

    count = if is_searching { @step } else { leg_end - frame.screen.size }
    proof echo.regular_pixels_are_whole_steps(run, @step, frame.screen.size, leg_end)
    proof echo.regular_pixels_split(run, @step, frame.screen.size, count, leg_end)
    painter.paint(edit frame, count, run, proof_only(@step))
    if frame.screen.size >= leg_end or @find(frame.state.cells) is not none { break }
  }

  prove is_regular(run, @step, first_pixel, frame.screen.size)
    and is_regular(run, @step, frame.screen.size, end)
  proof ideal.pixels_come_in_order(run, first_pixel, frame.screen.size)
  tally = frame.state.tally.after(start.tally)
  leg = Leg {
    start: start.cells,
    end: frame.state.cells,
    inputs: cells_of(tally.movers),
    tally,
    first_pixel,
    size: frame.screen.size - first_pixel,
    next: @legs.size,
  }

  prove leg.is_of(run, @step)
  @remember(leg)
}

fn Replayer.remember(edit self, leg: Leg) {
  claim @legs == old @legs + [leg]

  @latest = @legs.size
  @legs.push(leg)
  @by_state[hash(leg.start, every_cell)] = @latest
  @by_focus[hash(leg.start, @focus)] = @latest
  if @legs.size.is_power_of_two() { @refocus() }
}

// A processor is in focus if it moves in an eighth of the legs, counting their replays.
fn Replayer.refocus(edit self) {
  all_uses = @legs.sum(leg => leg.uses)
  var busy: Mask = 0
  for id in 0..grid.count {
    moves = @legs.sum(leg => if grid.has(leg.tally.movers, id) { leg.uses } else { 0 })
    if 8 * moves >= all_uses { busy = grid.adding(busy, id) }
  }

  if cells_of(busy) == @focus { return }
  @focus = cells_of(busy)
  @by_focus.clear()
  for index, leg in @legs { @by_focus[hash(leg.start, @focus)] = index }
}

spec fn picks_for(picked: Cells, id: grid.Id, has_registers: Bool) -> Bool {
  fill = if has_registers { 0xff } else { 0 }
  picked[4 * id] == fill
    and picked[4 * id + 1] == fill
    and picked[4 * id + 2] == fill
    and picked[4 * id + 3] == 0xff
}

spec fn picks(picked: Cells, processors: Mask) -> Bool {
  every id in 0..grid.count { picks_for(picked, id, grid.has(processors, id)) }
}

// Picks these processors' registers, and everybody's address, which decides who is blocked.
fn cells_of(processors: Mask) -> Cells {
  claim picks(result, processors)

  var picked: Cells = [0; cell_count]
  for id in 0..grid.count {
    picked.chunk(id, 4).fill(if grid.has(processors, id) { 0xff } else { 0 })
    picked[snapshot.address_cell(id)] = 0xff
  }

  picked
}

spec fn are_equal(one: Cells, other: Cells, picked: Cells) -> Bool {
  every at in 0..cell_count { picked[at] != 0xff or one[at] == other[at] }
}

simd fn agree(one: Cells, other: Cells, picked: Cells) -> Bool {
  claim if result { are_equal(one, other, picked) }

  var differences = [u8(0); lanes]
  for block in 0..cell_count / lanes {
    invariant every cell in 0..block * lanes {
      differences[cell % lanes] != 0 or picked[cell] != 0xff or one[cell] == other[cell]
    }

    at = block * lanes
    for k in 0..lanes {
      differences[k] |= (one[at + k] ^ other[at + k]) & picked[at + k]
    }
  }

  masks.bitmask_x32(k => differences[k] != 0) == 0
}

fn hash(cells: Cells, picked: Cells) -> u64 {
  var sum: u64 = 0
  for word in 0..cell_count / 8 {
    product = (cells.load_le64(8 * word) & picked.load_le64(8 * word)) *% 0x9e37_79b9_7f4a_7c15
    sum = sum.rotate_left(23) +% product
  }

  sum
}
