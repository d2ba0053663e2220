// A pixel's script is the trace that it would have, if it were recorded. This proves that a script
// does what the ideal machine does, and that two from the same addresses only part at a jump.
import ./echo { in_step, same_addresses }
import ./grid { Id }
import ./ideal { Run }
import ./manual
import ./rules { Processors }
import ./snapshot { cell_count, has_registers }
import ./trace { Action, Memory, action_of, opposite }

// The actions from a first cycle up to this one, and this one's for the ids below `turn`.
pub spec fn so_far(run: Run, first: Int, cycle: Int, turn: Int) -> [Action] {
  opaque

  require 0 <= turn <= grid.count
  decreases (max(cycle - first, 0), turn)
  claim every action in result { action.is_work() }

  if turn == 0 {
    return if cycle <= first { [] } else { so_far(run, first, cycle - 1, grid.count) }
  }

  before = so_far(run, first, cycle, turn - 1)
  if action_on(run, cycle, turn - 1) is some(action) { before + [action] } else { before }
}

pub spec fn action_on(run: Run, cycle: Int, id: Id) -> Action? {
  if not run.moves(cycle, id) { return none }
  action_of(run.state(cycle).instruction(id), run.processors(cycle)[id], id)
}

pub spec fn work_for(run: Run, position: Int) -> [Action] {
  so_far(run, run.start(position), run.due(position) + 1, 0)
}

pub spec fn ending_for(run: Run, position: Int) -> Action {
  is_offered = run.state(run.due(position)).instruction(grid.corner) == :put(:beam)
  Action { kind: if is_offered { :draw } else { :miss } }
}

pub spec fn of(run: Run, position: Int) -> [Action] {
  opaque

  claim result.size > 0 and result[result.size - 1].is_ending()
  claim every at in 0..result.size - 1 { result[at].is_work() }

  work_for(run, position) + [ending_for(run, position)]
}

pub proof fn idle_cycles_add_nothing(run: Run, first: Int, from: Int, until: Int) {
  require first <= from <= until, from >= 0, run.is_beam_away(from, until)
  require every id in 0..grid.count { not run.state(from).can_move(id, with_beam: false) }
  decreases until - from
  claim so_far(run, first, until, 0) == so_far(run, first, from, 0)

  if from < until {
    idle_cycles_add_nothing(run, first, from, until - 1)
    ideal.stays_still(run, from, until - 1)
    idle_turns_add_nothing(run, first, until - 1, 0, grid.count)
  }
}

pub proof fn idle_turns_add_nothing(run: Run, first: Int, cycle: Int, from: Int, until: Int) {
  require 0 <= from <= until <= grid.count, every id in from..until { not run.moves(cycle, id) }
  decreases until
  claim so_far(run, first, cycle, until) == so_far(run, first, cycle, from)

  if from < until { idle_turns_add_nothing(run, first, cycle, from, until - 1) }
}

// What an action leaves in its cell.
pub spec fn outcome(action: Action, memory: Memory) -> u8 {
  opaque

  (cell, value) = (memory[action.cell], memory[action.operand])
  match action.kind {
    :get | :gets => value
    :add => manual.calculated(:add, cell, value)
    :subtract => manual.calculated(:subtract, cell, value)
    :multiply => manual.calculated(:multiply, cell, value)
    :bit_and => manual.calculated(:bit_and, cell, value)
    :bit_or => manual.calculated(:bit_or, cell, value)
    :bit_xor => manual.calculated(:bit_xor, cell, value)
    :shift_left => manual.calculated(:shift_left, cell, value)
    :shift_right => manual.calculated(:shift_right, cell, value)
    :minimum => manual.calculated(:minimum, cell, value)
    :maximum => manual.calculated(:maximum, cell, value)
    :counts_to_zero | :counts_on => manual.one_less(cell)
    else => cell
  }
}

pub spec fn passes(action: Action, memory: Memory) -> Bool {
  cell = memory[action.cell]
  match action.kind {
    :is_zero => cell == 0
    :is_not_zero => cell != 0
    :is_negative => cell >= 128
    :is_not_negative => cell < 128
    :counts_to_zero => cell == 1
    :counts_on => cell != 1
    else => true
  }
}

pub spec fn applied(action: Action, memory: Memory) -> Memory {
  var next = memory
  next[action.cell] = outcome(action, memory)
  next
}

// The memory after the first `count` actions.
pub spec fn played(actions: [Action], count: Int, memory: Memory) -> Memory {
  opaque

  if not (0 < count <= actions.size) { return memory }
  applied(actions[count - 1], played(actions, count - 1, memory))
}

pub spec fn all_pass(actions: [Action], memory: Memory) -> Bool {
  opaque

  every at in 0..actions.size { passes(actions[at], played(actions, at, memory)) }
}

proof fn one_more_action(actions: [Action], last: Action, memory: Memory) {
  spec before = played(actions, actions.size, memory)

  require all_pass(actions, memory), passes(last, before)

  claim all_pass(actions + [last], memory)
  claim played(actions + [last], actions.size, memory) == before
  claim played(actions + [last], actions.size + 1, memory) == applied(last, before)
}

pub spec fn has_numbers(memory: Memory) -> Bool {
  every at in cell_count..memory.size { memory[at] == at - cell_count }
}

pub spec fn is_loaded(memory: Memory, processors: Processors) -> Bool {
  opaque

  has_numbers(memory) and every id in 0..grid.count { has_registers(memory, id, processors[id]) }
}

// The ids below `turn` have had their turn in this cycle.
spec fn is_partway(memory: Memory, run: Run, cycle: Int, turn: Int) -> Bool {
  opaque

  has_numbers(memory) and every id in 0..grid.count {
    has_registers(memory, id, run.processors(if id < turn { cycle + 1 } else { cycle })[id])
  }
}

proof fn an_action_does_its_instruction(state: rules.State, id: Id, memory: Memory) {
  spec action = action_of(state.instruction(id), state.processors[id], id)

  require has_numbers(memory), has_registers(memory, id, state.processors[id])
  require if state.instruction(id) is :calculate(_, :neighbor(side)) {
    grid.neighbor(id, side) is some(sender) and memory[4 * sender] == state.processors[sender].a
  }

  claim if action is some(own) {
    passes(own, memory)
      and 4 * id <= own.cell < 4 * id + 3
      and has_registers(applied(own, memory), id, state.moved(id))
  } else {
    has_registers(memory, id, state.moved(id))
  }
}

proof fn a_turn_is_played(run: Run, cycle: Int, id: Id, memory: Memory) {
  require cycle >= 0, is_partway(memory, run, cycle, id)
  claim if action_on(run, cycle, id) is some(action) {
    passes(action, memory) and is_partway(applied(action, memory), run, cycle, id + 1)
  } else {
    is_partway(memory, run, cycle, id + 1)
  }

  ideal.next_cycle(run, cycle)
  if run.moves(cycle, id) { an_action_does_its_instruction(run.state(cycle), id, memory) }
}

proof fn turns_are_played(run: Run, first: Int, cycle: Int, turn: Int, memory: Memory) {
  spec actions = so_far(run, first, cycle, turn)

  require 0 <= first <= cycle, 0 <= turn <= grid.count, is_loaded(memory, run.processors(first))
  decreases (cycle, turn)

  claim all_pass(actions, memory)
    and is_partway(played(actions, actions.size, memory), run, cycle, turn)

  if turn > 0 {
    before = so_far(run, first, cycle, turn - 1)
    turns_are_played(run, first, cycle, turn - 1, memory)
    a_turn_is_played(run, cycle, turn - 1, played(before, before.size, memory))
    if action_on(run, cycle, turn - 1) is some(action) { one_more_action(before, action, memory) }
  } else {
    if cycle > first { turns_are_played(run, first, cycle - 1, grid.count, memory) }
  }
}

// A script passes its own tests, and gives the registers and the pixel of the ideal machine.
pub proof fn it_does_what_the_machine_does(run: Run, position: Int, memory: Memory) {
  spec actions = of(run, position)
  spec after = played(actions, actions.size - 1, memory)

  require position >= 0, is_loaded(memory, run.processors(run.start(position)))

  claim all_pass(actions, memory) and is_loaded(after, run.processors(run.start(position + 1)))
  claim run.pixel(position)
    == if actions[actions.size - 1].kind == :draw { after[0] % 16 } else { 16 }

  turns_are_played(run, run.start(position), run.due(position) + 1, 0, memory)
  one_more_action(work_for(run, position), ending_for(run, position), memory)
  ideal.next_cycle(run, run.due(position))
}

// They're the two ways that one jump can go.
pub spec fn are_opposite(one: Action, other: Action) -> Bool {
  opposite(one.kind) is some(kind) and other == Action { ..one, kind }
}

pub spec fn share(one: [Action], other: [Action], count: Int) -> Bool {
  0 <= count <= min(one.size, other.size) and every at in 0..count { one[at] == other[at] }
}

spec fn forks(one: [Action], other: [Action]) -> Bool {
  opaque

  any at in 0..min(one.size, other.size) {
    share(one, other, at) and are_opposite(one[at], other[at])
  }
}

proof fn a_fork_stays(one: [Action], other: [Action], longer: [Action], other_longer: [Action]) {
  require forks(one, other), one.is_prefix_of(longer), other.is_prefix_of(other_longer)
  claim forks(longer, other_longer)
}

proof fn only_a_jump_goes_two_ways(run: Run, one: Int, other: Int, id: Id) {
  require one >= 0,
    other >= 0,
    same_addresses(run, one, other),
    run.has_beam(one) == run.has_beam(other)
  claim if action_on(run, one, id) == action_on(run, other, id) {
    run.processors(one + 1)[id].address == run.processors(other + 1)[id].address
  } else {
    action_on(run, one, id) is some(own)
      and action_on(run, other, id) is some(theirs)
      and are_opposite(own, theirs)
  }

  echo.addresses_decide_who_moves(run, one, other)
  ideal.next_cycle(run, one)
  ideal.next_cycle(run, other)
  prove run.state(one).instruction(id) == run.state(other).instruction(id)
}

pub spec fn start_alike(run: Run, one: Int, other: Int) -> Bool {
  one >= 0
    and other >= 0
    and run.gap(one) == run.gap(other)
    and same_addresses(run, run.start(one), run.start(other))
}

proof fn turns_agree_or_fork(run: Run, one: Int, other: Int, cycles: Int, turn: Int) {
  spec here = run.start(one) + cycles
  spec there = run.start(other) + cycles
  spec own = so_far(run, run.start(one), here, turn)
  spec theirs = so_far(run, run.start(other), there, turn)

  require start_alike(run, one, other), 0 <= turn <= grid.count
  require 0 <= cycles <= run.gap(one) + Int(turn == 0)
  decreases (cycles, turn)

  claim forks(own, theirs)
    or (own == theirs
      and in_step(run, run.start(one), run.start(other), cycles)
      and every id in 0..turn {
        run.processors(here + 1)[id].address == run.processors(there + 1)[id].address
      })

  ideal.the_beam_comes_once(run, one)
  ideal.the_beam_comes_once(run, other)
  if turn > 0 {
    turns_agree_or_fork(run, one, other, cycles, turn - 1)
    own_before = so_far(run, run.start(one), here, turn - 1)
    theirs_before = so_far(run, run.start(other), there, turn - 1)
    if forks(own_before, theirs_before) {
      a_fork_stays(own_before, theirs_before, own, theirs)
    } else {
      only_a_jump_goes_two_ways(run, here, there, turn - 1)
    }
  } else {
    if cycles > 0 { turns_agree_or_fork(run, one, other, cycles - 1, grid.count) }
  }
}

// The second pixel takes the same cycles as the first, with the same processors moving on each.
pub spec fn go_alike(run: Run, one: Int, other: Int) -> Bool {
  start_alike(run, one, other) and in_step(run, run.start(one), run.start(other), run.gap(one) + 1)
}

pub proof fn they_only_part_at_a_jump(run: Run, one: Int, other: Int, depth: Int) {
  spec own = of(run, one)
  spec theirs = of(run, other)

  require start_alike(run, one, other), share(own, theirs, depth), depth < own.size

  claim depth < theirs.size
  claim own[depth] == theirs[depth] or are_opposite(own[depth], theirs[depth])
  claim if own[depth].is_ending() { go_alike(run, one, other) }

  ideal.the_beam_comes_once(run, one)
  turns_agree_or_fork(run, one, other, run.gap(one) + 1, 0)

  // If no jump parts them, they meet the beam at the same address, and so end alike too.
  prove forks(work_for(run, one), work_for(run, other)) or own == theirs
}
