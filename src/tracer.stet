// Draws pixels by playing traces, and learns a new one whenever none of them fits.
//
// A pose is everybody's address between two pixels. The traces that begin at one pose form a tree,
// which forks where a jump has gone both ways.
import ./batch { Trace }
import ./forest as forests { Forest, Place }
import ./grid
import ./ideal { Run }
import ./machine { Machine }
import ./pixel { Pixel }
import ./replay { Progress }
import ./script
import ./snapshot { Cells, Snapshot, address_cell, cell_count }
import ./trace as traces { Action, Memory, most_actions }

const most_traces_and_poses = 4096
const batch_size = 1024

// Learning is slow, so programs whose traces don't get used again only learn one in this many.
const pixels_per_trace = 64

// The first action, where a tree leads until there's a trace for it.
const unknown: u16 = 0

type Addresses = [u8; grid.count]

data Pose {
  addresses: Addresses,
  roots: [u16; 2] = [unknown; 2],  // its trees for a pixel within a row, and for one after a blank
  unlinked: List<u16> = [],        // the last actions of traces that lead here, until it has a tree
}

pub type Tracer {
  row_size: Size,  // the pixels from one blank to the next
  actions: List<Action> = [Action { kind: :unknown }],
  traces: List<Trace> = [],
  poses: List<Pose> = [],
  pose_numbers: Map<Addresses, u16> = Map(),
  played: Size = 0,
  memory: Memory = traces.new_memory(),
  pose: u16? = none,  // the one that the memory is in
  pixels: [Pixel; batch_size] = [0; batch_size],
  taken: [u16; batch_size] = [0; batch_size],  // each of those pixels' traces
  forest: ProofOnly<Forest>,
}

pub fn Tracer.new(row_size: Size, run: ProofOnly<Run>) -> Tracer {
  Tracer {
    row_size,
    forest: proof_only(Forest { run, places: [Place { position: 0, depth: 0 }], samples: [] }),
  }
}

// Takes the frame on to the pixel `end`, or to the first that has no trace.
pub fn Tracer.follow(edit self, edit frame: Progress, end: Size) {
  while frame.screen.size < end {
    wanted = min(end - frame.screen.size, batch_size)
    pose = if @pose is some(known) and @memory[..cell_count] == frame.state.cells {
      known
    } else {
      @pose_of(frame.state.cells)
    }

    // A trace that's left halfway can't be undone, so the ones before it are played again.
    column = frame.screen.size % @row_size
    count = @play(frame.state.cells, pose, column, wanted)
    if count < wanted { _ = @play(frame.state.cells, pose, column, count) }

    frame.state.cells.copy_from(@memory[..cell_count])
    frame.screen.extend(@pixels[..count])
    batch.add_up(
      edit frame.state.tally,
      edit @traces,
      edit @taken[..count],
      proof_only(@forest.run),
      proof_only(frame.screen.size - count),
    )
    @played += count
    if count < wanted { return }
  }
}

// Plays up to `count` pixels from these cells, and returns how many had a trace.
fn Tracer.play(edit self, cells: Cells, first_pose: u16, first_column: Size, count: Size) -> Size {
  @memory[..cell_count].copy_from(cells)
  var pose = first_pose, column = first_column, done: Size = 0
  while done < count {
    root = @poses[pose].roots[Int(column == 0)]
    end = min(done + @row_size - column, count)
    done += traces.play(
      @actions,
      root,
      edit @memory,
      edit @pixels[done..end],
      edit @taken[done..end],
      @forest,
      proof_only(done),
    )
    if done < end { return done }
    (pose, column) = (@traces[@taken[done - 1]].end, 0)
  }

  for id, address in @poses[pose].addresses { @memory[address_cell(id)] = address }
  @pose = pose
  count
}

// Learns the trace of the next pixel, which is due on this cycle, and returns 0. If there's no room
// for it, it forgets them all, and returns how many pixels to draw without traces.
pub fn Tracer.learn(edit self, edit machine: Machine, frame: Progress, due: Int) -> Size {
  frame.state.restore(edit machine)
  actions = traces.record(edit machine, due, proof_only(@forest.run), proof_only(frame.screen.size))
    else return @forget()
  if @actions.size + actions.size > most_actions
      or @poses.size + @traces.size > most_traces_and_poses {
    return @forget()
  }

  after = Snapshot.of(machine)
  (start, end) = (@pose_of(frame.state.cells), @pose_of(after.cells))
  @graft(start, is_after_blank: frame.screen.size % @row_size == 0, actions)

  last = @actions.size - 1
  @actions[last].number = u16(@traces.size)
  @traces.push(Trace { end, tally: after.tally.after(frame.state.tally) })
  @poses[end].unlinked.push(u16(last))
  @link_to(start)
  @link_to(end)
  0
}

// Within a row, a trace goes straight on to the tree of the pose that it ends in.
fn Tracer.link_to(edit self, pose: u16) {
  root = @poses[pose].roots[0]
  if root == unknown { return }
  for last in @poses[pose].unlinked.take() { @actions[last].link = root }
}

// Follows the tree as far as it agrees with a new trace, and adds the rest of the trace there.
fn Tracer.graft(edit self, pose: u16, is_after_blank: Bool, actions: [Action]) {
  end = u16(@actions.size)
  edit root = @poses[pose].roots[Int(is_after_blank)]
  var at = root, shared = 0
  if root == unknown { root = end }
  while at != unknown {
    edit known = @actions[at]
    if known.kind == actions[shared].kind {
      at += 1
    } else {
      at = known.link
      if at == unknown { known.link = end }
    }

    shared += 1
  }

  @actions.extend(actions[shared..])
}

fn Tracer.forget(edit self) -> Size {
  rest = max(pixels_per_trace * (@traces.size + 1) - @played, 1)
  self = Tracer.new(@row_size, proof_only(@forest.run))
  rest
}

fn Tracer.pose_of(edit self, cells: Cells) -> u16 {
  var addresses: Addresses = [0; grid.count]
  for id in 0..grid.count { addresses[id] = cells[address_cell(id)] }
  number = @pose_numbers.get_or_insert(addresses, u16(@poses.size))
  if number == @poses.size { @poses.push(Pose { addresses }) }
  number
}
