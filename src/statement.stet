// One instruction of a programs file: what its words mean, and which processors can run it.
import ./code { Condition, Destination, Instruction, Operation, Register, Source }
import ./grid { Id, Side }
import ./source { Mistake }

// A jump names its label until the whole section has been read.
pub type Statement = finished(Instruction) | jump(Condition, Text)

pub fn Statement.size(self) -> Int {
  if self is :finished(instruction) { instruction.size() } else { 1 }
}

pub fn parse(line: Int, words: [Str]) -> Statement {
  mnemonic = words[0]
  operand = if words.size == 2 { words[1] } else { "" }
  if Operation.all.first_where(known => known.mnemonic == mnemonic) is some(operation) {
    from = read_source(operand) else fail Mistake {
      line,
      message: "{mnemonic} takes up, down, left, right, a, x, y or a number from 0 to 255",
    }

    return :finished(:calculate(operation, from))
  }

  if Condition.all.first_where(known => known.mnemonic == mnemonic) is some(condition) {
    if operand.is_empty() { fail Mistake { line, message: "{mnemonic} takes a label" } }
    return :jump(condition, operand)
  }

  if mnemonic == "put" {
    to = read_destination(operand)
      else fail Mistake { line, message: "put takes up, down, left, right, a, x, y or beam" }
    return :finished(:put(to))
  }

  if mnemonic != "halt" {
    fail Mistake { line, message: "'{mnemonic}' isn't an instruction" }
  }

  if words.size > 1 { fail Mistake { line, message: "halt takes nothing" } }
  :finished(:halt)
}

fn read_source(word: Str) -> Source? {
  if Side.from_name(word) is some(side) { return :neighbor(side) }
  if Register.from_name(word) is some(register) { return :register(register) }
  number = if word.strip_prefix("0x") is some(hex) {
    hex.parse_digits(16)
  } else {
    word.parse_digits(10)
  }

  :number(try u8.of(try number))
}

fn read_destination(word: Str) -> Destination? {
  if Side.from_name(word) is some(side) { return :neighbor(side) }
  if Register.from_name(word) is some(register) { return :register(register) }
  if word == "beam" { :beam } else { none }
}

// Refuses an instruction that this processor could only wait on forever.
pub fn Statement.check_wiring(self, line: Int, id: Id) {
  match self {
    :finished(:calculate(_, :neighbor(side))) | :finished(:put(:neighbor(side))) => {
      if grid.neighbor(id, side) is none {
        fail Mistake {
          line,
          message: "{grid.name(id)} is at the edge, so it can't use {side.name}",
        }
      }
    }
    :finished(:put(:beam)) if id != grid.corner => {
      fail Mistake { line, message: "only A1 reaches the beam, and this is {grid.name(id)}" }
    }
    else => {}
  }
}
