test "an instruction reads back from its bytes" (instruction: Instruction, rest: List<u8>) {
  expect instruction.encode().size == instruction.size()
  expect decode(instruction.encode() + rest) == instruction
}

test "no two bytes mean the same, unless they halt" {
  for byte in 0..256 {
    instruction = decode([u8(byte), 9])
    expect instruction == :halt or instruction.encode()[0] == byte
  }
}

test "each part of an instruction has its own bits in the byte" {
  expect Instruction.calculate(:add, :number(200)).encode() == [0b0_0001_111, 200]
  expect Instruction.put(:neighbor(:left)).encode() == [0b0_1111_010]
  expect Instruction.jump(:not_zero, 13).encode() == [0b1_010_1101]
}

test "bytes that run out halt" {
  expect decode([]) == :halt
  expect decode([0b0_0001_111]) == :halt
}

test "arithmetic stays within a byte" {
  expect Operation.all.map(operation => operation.apply(202, 3))
    == [3, 205, 199, 94, 2, 203, 201, 80, 25, 3, 202]
  expect Operation.all.map(operation => operation.apply(100, 200))
    == [200, 44, 156, 32, 64, 236, 172, 0, 0, 100, 200]
}
