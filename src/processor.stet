// One processor on its own: what it needs before it can move, and what an instruction does to it.
import ./code { Address, Condition, Instruction, Program, Register }
import ./grid { Id, Side }
import ./manual

pub data Processor { a: u8 = 0, x: u8 = 0, y: u8 = 0, address: Address = 0 }

// What an instruction has to wait for.
pub type Need =
  | nothing
  | get_up
  | get_down
  | get_left
  | get_right
  | put_up
  | put_down
  | put_left
  | put_right
  | beam
  | halted

pub table to_get(side: Side) -> Need {
  :up    => :get_up
  :down  => :get_down
  :left  => :get_left
  :right => :get_right
}

pub table to_put(side: Side) -> Need {
  :up    => :put_up
  :down  => :put_down
  :left  => :put_left
  :right => :put_right
}

pub fn need_of(instruction: Instruction) -> Need {
  match instruction {
    :calculate(_, :neighbor(side)) => to_get(side)
    :put(:neighbor(side)) => to_put(side)
    :put(:beam) => :beam
    :halt => :halted
    :calculate(_, _) | :put(:register(_)) | :jump(_, _) => :nothing
  }
}

// Returns the neighbor that processor id has to meet for this instruction, if there is one.
pub fn partner_for(instruction: Instruction, id: Id) -> Id? {
  match instruction {
    :calculate(_, :neighbor(side)) | :put(:neighbor(side)) => grid.neighbor(id, side)
    else => none
  }
}

// What's at one address, decoded once so that no cycle has to. With no partner, it names its owner.
pub data Slot { instruction: Instruction, next: Address, need: Need, partner: Id }

pub fn Slot.new(program: Program, address: Address, id: Id) -> Slot {
  claim result.suits(id) and result.is_at(program, address)

  instruction = code.decode(program[min(address, program.size)..])
  end = address + instruction.size()
  Slot {
    instruction,
    next: if end < program.size { end } else { 0 },
    need: need_of(instruction),
    partner: partner_for(instruction, id) else id,
  }
}

pub fn decode_all(program: Program, id: Id) -> [Slot; code.capacity] {
  claim every address in 0..code.capacity {
    result[address].suits(id) and result[address].is_at(program, address)
  }

  var slots = [Slot.new(program, 0, id); code.capacity]
  for address in 1..code.capacity { slots[address] = Slot.new(program, address, id) }
  slots
}

// A program starts again when it runs off its end, and there's only `halt` beyond that.
pub spec fn Slot.is_at(self, program: Program, address: Address) -> Bool {
  opaque

  end = address + @instruction.size()
  @instruction == (if address < program.size { code.decode(program[address..]) } else { :halt })
    and @next == (if end >= program.size { 0 } else { end })
}

pub spec fn Slot.suits(self, id: Id) -> Bool {
  @need == need_of(@instruction) and @partner == (partner_for(@instruction, id) else id)
}

// Returns the processor as it is once it has carried out the slot. Offered is the
// partner's register a, which only an instruction that reads from a neighbor looks at.
pub inline fn Processor.after(self, slot: Slot, offered: u8) -> Processor {
  claim result == manual.carried_out(self, slot.instruction, slot.next, offered)

  var next = Processor { ..self, address: slot.next }
  match slot.instruction {
    :calculate(operation, source) => {
      value = match source {
        :neighbor(_) => offered
        :register(register) => @read(register)
        :number(number) => number
      }

      next.a = operation.apply(@a, value)
    }
    :put(:register(:x)) => next.x = @a
    :put(:register(:y)) => next.y = @a
    :jump(condition, target) => {
      if condition == :count_x { next.x -%= 1 }
      if condition == :count_y { next.y -%= 1 }
      if next.meets(condition) { next.address = target }
    }
    // A sender's a stays as it is, so its receiver may read it before or after the sender moves.
    :put(:register(:a) | :neighbor(_) | :beam) | :halt => {}
  }

  next
}

inline fn Processor.read(self, register: Register) -> u8 {
  match register {
    :a => @a
    :x => @x
    :y => @y
  }
}

inline fn Processor.meets(self, condition: Condition) -> Bool {
  match condition {
    :always => true
    :zero => @a == 0
    :not_zero => @a != 0
    :negative => @a >= 128
    :not_negative => @a < 128
    :count_x => @x != 0
    :count_y => @y != 0
  }
}
