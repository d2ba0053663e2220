// Writes down what the machine does from one pixel to the next, as straight-line code.
//
// Who moves on each cycle depends only on the addresses and on which way the jumps go. So a trace
// has no waits, sends or addresses, but just the arithmetic and a test for each jump.
import ./code { Condition, Instruction, Operation }
import ./forest as forests { Forest }
import ./grid { Id }
import ./ideal { Run }
import ./machine { Machine }
import ./pixel { Pixel }
import ./processor { Processor }
import ./script
import ./snapshot { Tally, cell_count, register_cell }

// A snapshot's cells, and then every number, so that all operands are read alike.
const memory_size = cell_count + 256
pub type Memory = [u8; memory_size]
type Cell = u8 where it < cell_count
type Operand = u16 where it < memory_size

pub fn new_memory() -> Memory {
  claim script.has_numbers(result)

  var memory: Memory = [0; memory_size]
  for number in 0..256 { memory[cell_count + number] = u8(number) }
  memory
}

// The cases aren't nested, so that choosing one takes a single jump.
pub type Kind =
  | get
  | gets  // a get that does those after it too, since a brigade has long runs of them
  | add
  | subtract
  | multiply
  | bit_and
  | bit_or
  | bit_xor
  | shift_left
  | shift_right
  | minimum
  | maximum
  | is_zero
  | is_not_zero
  | is_negative
  | is_not_negative
  | counts_to_zero
  | counts_on
  | draw
  | miss
  | unknown

pub data Action {
  kind: Kind,
  cell: Cell = 0,
  operand: Operand = 0,
  link: u16 = 0,    // the action to go to if a test fails, or after a pixel
  number: u16 = 0,  // how many more gets there are, or which trace a pixel ends
}

// What's kept of a trace beside its actions.
pub data Trace {
  end: u16,        // the pose that it leads to
  uses: Size = 0,  // in the batch that's being added up
  last_start: Int = 0,
  tally: Tally,
}

// This trace's work is what the run does for that pixel.
pub spec fn Trace.is_work_of(self, run: Run, position: Int) -> Bool {
  @tally.is_from(run, run.start(position))
    and run.start(position + 1) == run.start(position) + @tally.cycles
}

// Returns the test for the other way that a jump can go.
pub table opposite(kind: Kind) -> Kind? {
  :is_zero         => :is_not_zero
  :is_not_zero     => :is_zero
  :is_negative     => :is_not_negative
  :is_not_negative => :is_negative
  :counts_to_zero  => :counts_on
  :counts_on       => :counts_to_zero
  else             => none
}

pub spec fn Action.is_ending(self) -> Bool { @kind is :draw | :miss }

// It's what one instruction does, before it has been joined or linked to others.
pub spec fn Action.is_work(self) -> Bool {
  not @is_ending() and @kind is not :unknown | :gets and @link == 0 and @number == 0
}

pub const most_actions = 65_535

// Runs the machine through the pixel that's due on this cycle, or gives up if that's too long.
pub fn record(
  edit machine: Machine,
  due: Int,
  run: ProofOnly<Run>,
  position: ProofOnly<Int>,
) -> List<Action>? {
  spec first = run.start(position)
  proved require position >= 0
    and machine.is_in(run)
    and machine.cycle == first
    and due == run.due(position)
  claim machine.is_in(run)
  claim if result is some(recorded) {
    machine.cycle == due + 1 and forests.spells(recorded, script.of(run, position))
  }

  proof ideal.the_beam_comes_once(run, position)
  var actions = List<Action>()
  while machine.cycle < due {
    invariant machine.is_in(run) and first <= machine.cycle <= due
    invariant actions == script.so_far(run, first, machine.cycle, 0)

    if actions.size + 2 * grid.count >= most_actions { return none }
    is_busy = note_cycle(machine, with_beam: false, edit actions, run, proof_only(first))
    proof if not is_busy {
      script.idle_cycles_add_nothing(run, first, machine.cycle, due)
    }

    machine.run_until(if is_busy { machine.cycle + 1 } else { due })
  }

  _ = note_cycle(machine, with_beam: true, edit actions, run, proof_only(first))
  actions.push(Action { kind: if machine.meet_beam() is none { :miss } else { :draw } })
  join_gets(edit actions)
  actions
}

fn join_gets(edit actions: [Action]) {
  proved require actions.size > 0 and every action in actions {
    action.kind != :gets and action.link == 0 and action.number == 0
  }

  claim forests.spells(actions, old actions)

  for at in reverse 0..actions.size - 1 {
    invariant every k in 0..at { actions[k] == (old actions)[k] }

    if actions[at].kind == :get and actions[at + 1].kind is :get | :gets {
      actions[at].kind = :gets
      actions[at].number = actions[at + 1].number + 1
    }
  }
}

// Adds the actions of the next cycle, and returns whether anybody will move on it.
fn note_cycle(
  machine: Machine,
  with_beam: Bool,
  edit actions: List<Action>,
  run: ProofOnly<Run>,
  first: ProofOnly<Int>,
) -> Bool {
  spec cycle = machine.cycle
  proved require machine.is_in(run) and with_beam == run.has_beam(cycle)
  proved require first <= cycle and actions == script.so_far(run, first, cycle, 0)
  claim actions == script.so_far(run, first, cycle + 1, 0)
  claim result == any id in 0..grid.count { run.moves(cycle, id) }

  ready = machine.ready(with_beam)
  var remaining = ready
  spec var turn = 0
  while remaining != 0 {
    invariant 0 <= turn <= grid.count and actions == script.so_far(run, first, cycle, turn)
    invariant every id in 0..grid.count {
      grid.has(remaining, id) == (id >= turn and run.moves(cycle, id))
    }

    id = grid.pop(edit remaining)
    proof script.idle_turns_add_nothing(run, first, cycle, turn, id)
    if action_of(machine.instruction(id), machine.processors[id], id) is some(action) {
      actions.push(action)
    }

    spec turn = id + 1
  }

  proof script.idle_turns_add_nothing(run, first, cycle, turn, grid.count)
  ready != 0
}

// Returns none if the instruction changes no register and can only go one way, or can never finish.
pub fn action_of(instruction: Instruction, now: Processor, id: Id) -> Action? {
  claim never panics
  claim if result is some(action) { action.is_work() }

  a = u8(register_cell(id, :a))
  match instruction {
    :calculate(operation, source) => {
      operand = match source {
        :neighbor(side) => register_cell(try grid.neighbor(id, side), :a)
        :register(register) => register_cell(id, register)
        :number(number) => cell_count + Int(number)
      }

      Action { kind: kind_of(operation), cell: a, operand: u16(operand) }
    }
    :put(:register(to)) => Action { kind: :get, cell: u8(register_cell(id, to)), operand: a }
    :jump(condition, _) => test_for(condition, id, now)
    :put(:neighbor(_) | :beam) | :halt => none
  }
}

// Returns a test that passes if the jump goes the way that it's about to.
fn test_for(condition: Condition, id: Id, now: Processor) -> Action? {
  (kind, register): (Kind, code.Register) = match condition {
    :always => return none
    :zero | :not_zero => (if now.a == 0 { :is_zero } else { :is_not_zero }, :a)
    :negative | :not_negative => (if now.a >= 128 { :is_negative } else { :is_not_negative }, :a)
    :count_x => (if now.x == 1 { :counts_to_zero } else { :counts_on }, :x)
    :count_y => (if now.y == 1 { :counts_to_zero } else { :counts_on }, :y)
  }

  Action { kind, cell: u8(register_cell(id, register)) }
}

table kind_of(operation: Operation) -> Kind {
  :get         => :get
  :add         => :add
  :subtract    => :subtract
  :multiply    => :multiply
  :bit_and     => :bit_and
  :bit_or      => :bit_or
  :bit_xor     => :bit_xor
  :shift_left  => :shift_left
  :shift_right => :shift_right
  :minimum     => :minimum
  :maximum     => :maximum
}

// Runs the actions from `start` until it has filled the pixels, and notes each one's trace. If it
// comes to an unknown action, it leaves the memory partly changed. Returns how many it filled.
pub fn play(
  actions: [Action],
  start: u16,
  edit memory: Memory,
  edit pixels: [Pixel],
  edit taken: [u16],
  forest: ProofOnly<Forest>,
  position: ProofOnly<Int>,
) -> Size {
  spec run = forest.run
  require pixels.size > 0, taken.size == pixels.size
  proved require forest.explains(actions) and forest.is_playing(position, memory, start, memory)
  proved require every later in position + 1..position + pixels.size {
    run.gap(later) == run.timing.pace - 1
  }

  claim result <= pixels.size and script.has_numbers(memory)
  claim every k in 0..result {
    pixels[k] == run.pixel(position + k) and forest.takes(position + k, taken[k])
  }

  claim if result == pixels.size {
    script.is_loaded(memory, run.processors(run.start(position + result)))
  }

  var at: Size = start, done: Size = 0
  spec var first = memory
  loop {
    // It has followed the script of the pixel that's being drawn, unless it has met the unknown.
    invariant forest.is_playing(position + done, first, at, memory)
    invariant done < pixels.size and script.has_numbers(memory)
    invariant every k in 0..done {
      pixels[k] == run.pixel(position + k) and forest.takes(position + k, taken[k])
    }

    proof forests.one_action_played(forest, actions, position + done, first, at, memory)
    action = actions[at]
    at += 1
    value = memory[action.operand]
    edit cell = memory[action.cell]
    match action.kind {
      :get => cell = value
      :gets => {
        cell = value
        for k, more in actions[at..at + action.number] {
          invariant script.has_numbers(memory)
            and forest.is_playing(position + done, first, at + k, memory)
          invariant k == action.number
            or (actions[at + k].kind is :get | :gets
              and actions[at + k].number == action.number - k - 1)

          proof forests.one_action_played(forest, actions, position + done, first, at + k, memory)
          memory[more.cell] = memory[more.operand]
        }

        at += action.number
      }
      :add => cell = Operation.add.apply(cell, value)
      :subtract => cell = Operation.subtract.apply(cell, value)
      :multiply => cell = Operation.multiply.apply(cell, value)
      :bit_and => cell = Operation.bit_and.apply(cell, value)
      :bit_or => cell = Operation.bit_or.apply(cell, value)
      :bit_xor => cell = Operation.bit_xor.apply(cell, value)
      :shift_left => cell = Operation.shift_left.apply(cell, value)
      :shift_right => cell = Operation.shift_right.apply(cell, value)
      :minimum => cell = Operation.minimum.apply(cell, value)
      :maximum => cell = Operation.maximum.apply(cell, value)
      :is_zero => if cell != 0 { at = action.link }
      :is_not_zero => if cell == 0 { at = action.link }
      :is_negative => if cell < 128 { at = action.link }
      :is_not_negative => if cell >= 128 { at = action.link }
      :counts_to_zero => {
        cell -%= 1
        if cell != 0 { at = action.link }
      }
      :counts_on => {
        cell -%= 1
        if cell == 0 { at = action.link }
      }
      :draw | :miss => {
        color = memory[register_cell(grid.corner, :a)] % pixel.color_count
        pixels[done] = if action.kind == :draw { color } else { pixel.late }
        taken[done] = action.number
        done += 1
        if done == pixels.size { return done }
        at = action.link
        spec first = memory
      }
      :unknown => return done
    }
  }
}
