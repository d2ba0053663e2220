// The instruction set, and how it's packed into a processor's 16 bytes.
//
//   0 oooo sss   operation o on source s, where a number takes a second byte
//   0 1111 ddd   put to destination d
//   1 ccc tttt   jump to address t on condition c
//
// Every other byte halts.
import ./grid { Side }
import ./manual

pub const capacity = 16

pub type Address = Int where 0 <= it < capacity
pub type Program = List<u8> where it.size <= capacity

pub type Register = a | x | y
pub type Source = neighbor(Side) | register(Register) | number(u8)
pub type Destination = neighbor(Side) | register(Register) | beam

pub table Operation | mnemonic: Str {
  get               | "get"
  add               | "add"
  subtract          | "sub"
  multiply          | "mul"
  bit_and           | "and"
  bit_or            | "or"
  bit_xor           | "xor"
  shift_left        | "shl"
  shift_right       | "shr"
  minimum           | "min"
  maximum           | "max"
}

pub table Condition | mnemonic: Str {
  always            | "jmp"
  zero              | "jz"
  not_zero          | "jnz"
  negative          | "jneg"
  not_negative      | "jpos"
  count_x           | "loopx"
  count_y           | "loopy"
}

pub type Instruction =
  | calculate(Operation, Source)
  | put(Destination)
  | jump(Condition, Address)
  | halt

const put_code: u8 = 0b1111
const jump_flag: u8 = 0x80
const halt_byte: u8 = 0xff

// The three bits of an operand are a side, then a register, and last a number or the beam.
const first_register: u8 = 4
const last_operand: u8 = 7

pub fn Instruction.size(self) -> Int {
  if self is :calculate(_, :number(_)) { 2 } else { 1 }
}

pub fn Instruction.encode(self) -> List<u8> {
  match self {
    :calculate(operation, source) => {
      high = u8(Int(operation)) << 3
      match source {
        :neighbor(side) => [high | u8(Int(side))]
        :register(register) => [high | (first_register + u8(Int(register)))]
        :number(number) => [high | last_operand, number]
      }
    }
    :put(:neighbor(side)) => [(put_code << 3) | u8(Int(side))]
    :put(:register(register)) => [(put_code << 3) | (first_register + u8(Int(register)))]
    :put(:beam) => [(put_code << 3) | last_operand]
    :jump(condition, target) => [jump_flag | (u8(Int(condition)) << 4) | u8(target)]
    :halt => [halt_byte]
  }
}

// Reads the instruction that the bytes begin with. One that's missing or cut short is a halt.
pub fn decode(bytes: [u8]) -> Instruction {
  byte = bytes.first() else return :halt
  if byte >= jump_flag {
    condition = Condition.all.get((byte >> 4) & 7) else return :halt
    return :jump(condition, byte & 15)
  }

  operand = byte & 7
  if byte >> 3 == put_code {
    if operand == last_operand { return :put(:beam) }
    if operand < first_register { return :put(:neighbor(Side.all[operand])) }
    return :put(:register(Register.all[operand - first_register]))
  }

  operation = Operation.all.get(byte >> 3) else return :halt
  if operand == last_operand {
    return :calculate(operation, :number(bytes.get(1) else return :halt))
  }

  if operand < first_register { return :calculate(operation, :neighbor(Side.all[operand])) }
  :calculate(operation, :register(Register.all[operand - first_register]))
}

pub proof fn instructions_read_back(instruction: Instruction) {
  claim decode(instruction.encode()) == instruction
  claim instruction.encode().size == instruction.size()
}

// Values are bytes, so arithmetic wraps around, and bits that are shifted out are gone.
pub inline fn Operation.apply(self, a: u8, value: u8) -> u8 {
  claim result == manual.calculated(self, a, value)

  match self {
    :get => value
    :add => a +% value
    :subtract => a -% value
    :multiply => a *% value
    :bit_and => a & value
    :bit_or => a | value
    :bit_xor => a ^ value
    :shift_left => if value < 8 { a <<% value } else { 0 }
    :shift_right => if value < 8 { a >> value } else { 0 }
    :minimum => min(a, value)
    :maximum => max(a, value)
  }
}
