// What each instruction means, as README.md's table says it. The claims are stated by this, so it
// mustn't call the code that runs instructions, or one slip would change both.
import ./code { Condition, Instruction, Operation, Source }
import ./processor { Processor }

// Returns a processor as it is after an instruction. It goes on to `next` unless it jumps, and
// `heard` is the value that a neighbor passes it.
pub spec fn carried_out(
  before: Processor,
  instruction: Instruction,
  next: code.Address,
  heard: u8,
) -> Processor {
  opaque

  onward = Processor { ..before, address: next }
  match instruction {
    :calculate(operation, source) => Processor {
      ..onward,
      a: calculated(operation, before.a, value_of(source, before, heard)),
    }
    :put(:register(:x)) => Processor { ..onward, x: before.a }
    :put(:register(:y)) => Processor { ..onward, y: before.a }
    :jump(condition, target) => Processor {
      a: before.a,
      x: if condition == :count_x { one_less(before.x) } else { before.x },
      y: if condition == :count_y { one_less(before.y) } else { before.y },
      address: if jumps(condition, before) { target } else { next },
    }
    else => onward
  }
}

pub spec fn value_of(source: Source, own: Processor, heard: u8) -> u8 {
  match source {
    :neighbor(_) => heard
    :register(:a) => own.a
    :register(:x) => own.x
    :register(:y) => own.y
    :number(number) => number
  }
}

pub spec fn calculated(operation: Operation, a: u8, value: u8) -> u8 {
  opaque

  match operation {
    :get => value
    :add => u8((Int(a) + value) % 256)
    :subtract => u8((Int(a) - value + 256) % 256)
    :multiply => u8(Int(a) * value % 256)
    :bit_and => a & value
    :bit_or => a | value
    :bit_xor => a ^ value
    :shift_left => if value >= 8 { 0 } else { u8((Int(a) << value) % 256) }
    :shift_right => if value >= 8 { 0 } else { a >> value }
    :minimum => if a <= value { a } else { value }
    :maximum => if a >= value { a } else { value }
  }
}

pub spec fn one_less(count: u8) -> u8 {
  if count == 0 { 255 } else { count - 1 }
}

pub spec fn jumps(condition: Condition, before: Processor) -> Bool {
  match condition {
    :always => true
    :zero => before.a == 0
    :not_zero => before.a > 0
    :negative => before.a > 127
    :not_negative => before.a <= 127
    :count_x => before.x != 1
    :count_y => before.y != 1
  }
}
