// Draws pixels by playing traces, and learns a new one whenever none of them fits.
//
// A pose is everybody's address between two pixels. The traces that begin at one pose form a tree,
// which forks where a jump has gone both ways.
part tracer_rules

import ./batch
import ./echo
import ./forest as forests { Forest, Place }
import ./grid
import ./ideal { Run }
import ./machine { Machine }
import ./pixel { Pixel }
import ./remainders
import ./replay { Progress }
import ./script
import ./snapshot { Cells, Snapshot, address_cell, cell_count }
import ./trace as traces { Action, Memory, Trace, most_actions }

const most_traces_and_poses = 4096
const batch_size = 1024

// Learning is slow, so programs whose traces don't get used again only learn one in this many.
const pixels_per_trace = 64

// The first action, where a tree leads until there's a trace for it.
const unknown: u16 = 0

type Addresses = [u8; grid.count]

data Pose {
  addresses: Addresses,
  roots: [u16; 2] = [unknown; 2],  // its trees for a pixel within a row, and for one after a blank
  unlinked: List<u16> = [],        // the last actions of traces that lead here, until it has a tree
}

pub type Tracer {
  row_size: Size,  // the pixels from one blank to the next
  actions: List<Action> = [Action { kind: :unknown }],
  traces: List<Trace> = [],
  poses: List<Pose> = [],
  pose_numbers: Map<Addresses, u16> = Map(),
  played: Size = 0,
  memory: Memory = traces.new_memory(),
  pose: u16? = none,  // the one that the memory is in
  pixels: [Pixel; batch_size] = [0; batch_size],
  taken: [u16; batch_size] = [0; batch_size],  // each of those pixels' traces
  forest: ProofOnly<Forest>,
}

pub fn Tracer.new(row_size: Size, run: ProofOnly<Run>) -> Tracer {
  proved require is_row_size(run, row_size)
  claim result.is_for(run)

  Tracer {
    row_size,
    forest: proof_only(Forest { run, places: [Place { position: 0, depth: 0 }], samples: [] }),
  }
}

// Takes the frame on to the pixel `end`, or to the first that has no trace.
pub fn Tracer.follow(edit self, edit frame: Progress, end: Size, run: ProofOnly<Run>) {
  proved require @is_for(run) and frame.is_in(run) and 0 < frame.screen.size <= end
  claim @is_for(run) and frame.is_in(run) and old frame.screen.size <= frame.screen.size <= end

  while frame.screen.size < end {
    invariant @is_for(run)
      and frame.is_in(run)
      and old frame.screen.size <= frame.screen.size <= end

    position = frame.screen.size
    wanted = min(end - position, batch_size)
    pose = if @pose is some(known) and @memory[..cell_count] == frame.state.cells {
      known
    } else {
      @pose_of(frame.state.cells)
    }

    // A trace that's left halfway can't be undone, so the ones before it are played again.
    var count = wanted
    loop {
      done = @play(frame.state.cells, pose, position, count)
      if done == count { break }
      count = done
    }

    frame.state.cells.copy_from(@memory[..cell_count])
    frame.screen.extend(@pixels[..count])
    prove every k in 0..count {
      @taken[k] < @traces.size and @traces[@taken[k]].is_work_of(run, position + k)
    } by {
      a_trace_is_reused(@forest, @traces, @poses, position + k, @taken[k])
    }

    batch.add_up(
      edit frame.state.tally,
      edit @traces,
      edit @taken[..count],
      run,
      proof_only(position),
    )
    @played += count
    if count < wanted { return }
  }
}

// Plays up to `count` pixels from these cells, and returns how many had a trace.
fn Tracer.play(edit self, cells: Cells, first_pose: u16, position: Size, count: Size) -> Size {
  spec run = old @forest.run
  proved require @is_for(run) and position > 0 and count <= batch_size
  proved require is_posed(run, @poses, first_pose, position)
    and snapshot.holds(cells, run.processors(run.start(position)))
  claim @is_for(run) and result <= count
  claim if result == count {
    snapshot.holds(@memory, run.processors(run.start(position + count)))
      and @has_played(position, count)
  }

  @memory[..cell_count].copy_from(cells)
  @pose = none
  var pose = first_pose, column = position % @row_size, done: Size = 0
  while done < count {
    invariant is_posed(run, @poses, pose, position + done)
    invariant script.is_loaded(@memory, run.processors(run.start(position + done)))
    invariant done == count or column == (position + done) % @row_size

    root = @poses[pose].roots[Int(column == 0)]
    end = min(done + @row_size - column, count)
    proof a_row_keeps_its_pace(run, @row_size, position + done, end - done)
    prove @forest.is_playing(position + done, @memory, root, @memory)
    done += traces.play(
      @actions,
      root,
      edit @memory,
      edit @pixels[done..end],
      edit @taken[done..end],
      @forest,
      proof_only(position + done),
    )
    if done < end { return done }

    proof a_trace_is_reused(@forest, @traces, @poses, position + done - 1, @taken[done - 1])
    (pose, column) = (@traces[@taken[done - 1]].end, 0)
  }

  for id, address in @poses[pose].addresses {
    invariant script.is_loaded(@memory, run.processors(run.start(position + count)))
    invariant every other in 0..id { @memory[4 * other + 3] == @poses[pose].addresses[other] }

    @memory[address_cell(id)] = address
  }

  @pose = pose
  count
}

// Learns the trace of the next pixel, which is due on this cycle, and returns 0. If there's no room
// for it, it forgets them all, and returns how many pixels to draw without traces.
pub fn Tracer.learn(
  edit self,
  edit machine: Machine,
  frame: Progress,
  due: Int,
  run: ProofOnly<Run>,
) -> Size {
  proved require @is_for(run) and frame.is_in(run) and machine.slots == run.slots
  proved require frame.screen.size > 0 and due == run.due(frame.screen.size)
  claim @is_for(run) and machine.slots == run.slots

  position = frame.screen.size
  frame.state.restore(edit machine)
  var actions = traces.record(edit machine, due, run, proof_only(position)) else return @forget()
  if @actions.size + actions.size > most_actions
      or @poses.size + @traces.size > most_traces_and_poses {
    return @forget()
  }

  after = Snapshot.of(machine)
  (start, end) = (@pose_of(frame.state.cells), @pose_of(after.cells))
  prove is_posed(run, @poses, start, position) and is_posed(run, @poses, end, position + 1)
  proof ideal.the_beam_comes_once(run, position)
  actions[actions.size - 1].number = u16(@traces.size)
  @graft(start, position, actions)

  @traces.push(Trace { end, tally: after.tally.after(frame.state.tally) })
  @poses[end].unlinked.push(u16(@actions.size - 1))
  @link_to(start)
  @link_to(end)
  0
}

// Within a row, a trace goes straight on to the tree of the pose that it ends in.
fn Tracer.link_to(edit self, pose: u16) {
  proved require @is_for(@forest.run)
  claim @is_for(@forest.run)

  root = @poses[pose].roots[0]
  if root == unknown { return }
  endings = @poses[pose].unlinked.take()
  for last in endings {
    spec before = @actions
    @actions[last].link = root
    proof forests.a_link_is_added(@forest, before, @actions, last, root)
  }
}

// Adds the trace of the pixel at this position to its tree, from where the two part.
fn Tracer.graft(edit self, pose: u16, position: Size, actions: [Action]) {
  spec run = old @forest.run
  proved require @is_for(run) and position > 0 and is_posed(run, @poses, pose, position)
  proved require forests.spells(actions, script.of(run, position))
  proved require actions.size > 0 and actions[actions.size - 1].number == @traces.size
  claim @forest.run == run and @forest.samples == old @forest.samples + [position]
  claim @forest.explains(@actions)
    and are_rooted(@forest, @poses)
    and same_poses(old @poses, @poses)
  claim @forest.is_ending(@actions.size - 1)
    and @forest.places[@actions.size - 1].position == position

  proof a_row_keeps_its_pace(run, @row_size, position, 1)
  end = u16(@actions.size)
  edit root = @poses[pose].roots[Int(position % @row_size == 0)]
  (fork, shared) = find_fork(@actions, root, actions, @forest, proof_only(position))
  spec before = @actions
  @actions.extend(actions[shared..])
  proof forests.a_trace_is_added(@forest, before, @actions, actions, position, shared)
  @forest = proof_only(@forest.with_trace(position, shared))
  if fork == unknown {
    root = end
  } else {
    spec grown = @actions
    @actions[fork].link = end
    proof forests.a_link_is_added(@forest, grown, @actions, fork, end)
  }
}

// Follows a tree as far as it agrees with a new trace. Returns the test at which the trace leaves
// it, if it isn't empty, and how many of the trace's actions that takes.
fn find_fork(
  tree: [Action],
  root: u16,
  actions: [Action],
  forest: ProofOnly<Forest>,
  position: ProofOnly<Int>,
) -> (u16, Size) {
  spec run = forest.run
  proved require forest.explains(tree)
    and forest.leads(position, root)
    and (root == unknown or forest.depth(root) == 0)
  proved require forests.spells(actions, script.of(run, position))
  claim result.1 < actions.size
    and forest.is_way_out(root, result.0, Place { position, depth: result.1 })

  var at = root, fork = unknown, shared: Size = 0
  while at != unknown {
    invariant if at == unknown {
      forest.is_way_out(root, fork, Place { position, depth: shared })
    } else {
      root != unknown and forest.depth(at) == shared
    }

    proof forests.one_step(forest, tree, position, at)
    if tree[at].kind is :draw | :miss { panic("a pixel that has a trace isn't learned again") }
    fork = at
    at = if traces.opposite(tree[at].kind) == actions[shared].kind { tree[at].link } else { at + 1 }
    shared += 1
  }

  (fork, shared)
}

fn Tracer.forget(edit self) -> Size {
  proved require @is_for(@forest.run)
  claim @is_for(old @forest.run)

  rest = max(pixels_per_trace * (@traces.size + 1) - @played, 1)
  self = Tracer.new(@row_size, proof_only(@forest.run))
  rest
}

fn Tracer.pose_of(edit self, cells: Cells) -> u16 {
  proved require @is_for(@forest.run)
  claim @is_for(@forest.run) and same_poses(old @poses, @poses)
  claim result < @poses.size and @poses[result].is_in(cells)

  var addresses: Addresses = [0; grid.count]
  for id in 0..grid.count { addresses[id] = cells[address_cell(id)] }
  number = @pose_numbers.get_or_insert(addresses, u16(@poses.size))
  if number == @poses.size { @poses.push(Pose { addresses }) }
  number
}
