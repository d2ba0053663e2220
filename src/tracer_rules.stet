// What a tracer keeps true of all that it has learned.
part of tracer

pub spec fn Tracer.is_for(self, run: Run) -> Bool {
  @forest.run == run
    and is_row_size(run, @row_size)
    and script.has_numbers(@memory)
    and @forest.explains(@actions)
    and are_rooted(@forest, @poses)
    and are_sampled(@forest, @traces, @poses)
    and (every addresses, number in @pose_numbers {
      number < @poses.size and @poses[number].addresses == addresses
    })
    and if @pose is some(known) {
      known < @poses.size and @poses[known].is_in(@memory)
    } else {
      true
    }
}

// Without blanks, it doesn't matter where the rows are taken to end.
pub spec fn is_row_size(run: Run, size: Size) -> Bool {
  size > 0 and (run.timing.blank == 0 or size == run.width)
}

spec fn Pose.is_in(self, cells: [u8]) -> Bool {
  cells.size >= cell_count and every id in 0..grid.count { @addresses[id] == cells[4 * id + 3] }
}

// The run is in this pose once it has drawn the pixels before that position.
spec fn is_at(run: Run, addresses: Addresses, position: Int) -> Bool {
  every id in 0..grid.count {
    run.processors(run.start(position))[id].address == addresses[id]
  }
}

spec fn is_posed(run: Run, poses: [Pose], pose: Int, position: Int) -> Bool {
  0 <= pose < poses.size and is_at(run, poses[pose].addresses, position)
}

spec fn same_poses(earlier: [Pose], poses: [Pose]) -> Bool {
  earlier.size <= poses.size
    and every pose in 0..earlier.size { poses[pose].addresses == earlier[pose].addresses }
}

spec fn is_tree(forest: Forest, root: u16, addresses: Addresses, gap: Int) -> Bool {
  root == unknown
    or (root < forest.places.size
      and forest.places[root].depth == 0
      and forest.places[root].position >= 0
      and forest.run.gap(forest.places[root].position) == gap
      and is_at(forest.run, addresses, forest.places[root].position))
}

// Each pose's trees begin at its addresses, and its unlinked traces end at them.
spec fn are_rooted(forest: Forest, poses: [Pose]) -> Bool {
  opaque

  timing = forest.run.timing
  every pose in poses {
    is_tree(forest, pose.roots[0], pose.addresses, timing.pace - 1)
      and is_tree(forest, pose.roots[1], pose.addresses, timing.pace - 1 + timing.blank)
      and every last in pose.unlinked {
        forest.is_ending(last)
          and is_at(forest.run, pose.addresses, forest.places[last].position + 1)
      }
  }
}

// Each trace has the work and the last pose of the pixel that it was recorded from.
spec fn are_sampled(forest: Forest, learned: [Trace], poses: [Pose]) -> Bool {
  opaque

  learned.size == forest.samples.size and every number in 0..learned.size {
    learned[number].uses == 0
      and learned[number].is_work_of(forest.run, forest.samples[number])
      and is_posed(forest.run, poses, learned[number].end, forest.samples[number] + 1)
  }
}

spec fn Tracer.has_played(self, position: Int, count: Int) -> Bool {
  count <= batch_size and every k in 0..count {
    @pixels[k] == @forest.run.pixel(position + k) and @forest.takes(position + k, @taken[k])
  }
}

proof fn a_trace_is_reused(
  forest: Forest,
  learned: [Trace],
  poses: [Pose],
  position: Int,
  number: Int,
) {
  spec run = forest.run

  require are_sampled(forest, learned, poses), forest.takes(position, number)

  claim 0 <= number < learned.size and learned[number].is_work_of(run, position)
  claim is_posed(run, poses, learned[number].end, position + 1)

  echo.the_tally_is_the_same(
    run,
    run.start(forest.samples[number]),
    run.start(position),
    learned[number].tally,
  )
}

proof fn a_row_keeps_its_pace(run: Run, row_size: Size, position: Int, count: Int) {
  require is_row_size(run, row_size), position > 0, 0 <= count <= row_size - position % row_size
  claim run.gap(position)
    == run.timing.pace - 1 + if position % row_size == 0 { run.timing.blank } else { 0 }
  claim every later in position + 1..position + count { run.gap(later) == run.timing.pace - 1 }
  claim if count == row_size - position % row_size { (position + count) % row_size == 0 }
}
