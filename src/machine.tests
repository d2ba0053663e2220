fn running(text: Str, cycles: Int) -> Machine {
  var machine = Machine.new(assembler.assemble(text))
  machine.run_until(cycles)
  machine
}

test "a sender waits for its receiver, and both finish on the same cycle" {
  text = "[A1] put x, put x, put x, get right, halt\n[B1] get 7, put left, halt"
  expect running(text, 3).processors[0].a == 0
  machine = running(text, 4)
  expect machine.processors[0].a == 7
  expect machine.instruction(0) == :halt and machine.instruction(1) == :halt
  expect (machine.waiting_cycles(0), machine.waiting_cycles(1)) == (0, 2)
}

test "a value moves one processor a cycle, in either direction" {
  east = "[A1] get 9, put right, halt\n[B1 C1] get left, put right\n[D1] get left"
  west = "[D1] get 9, put left, halt\n[B1 C1] get right, put left\n[A1] get right"
  expect running(east, 3).processors[3].a == 0 and running(east, 4).processors[3].a == 9
  expect running(west, 3).processors[0].a == 0 and running(west, 4).processors[0].a == 9
}

test "a value that's put once is received once" {
  machine = running("[B2] get 5, put down, halt\n[B3] add up", 100)
  expect machine.processors[13].a == 5
  expect machine.waiting_cycles(13) == 99
}

test "two senders, or two receivers, don't meet" {
  machine = running(each("[A1] put right\n[B1] put left", "[A1] get right\n[B1] get left"), 50)
  expect (machine.waiting_cycles(0), machine.waiting_cycles(1)) == (50, 50)
}

test "the beam takes a value only when it's there, and only once" {
  var machine = running("[A1] add 1, put beam", 10)
  expect [machine.meet_beam(), machine.meet_beam(), machine.meet_beam()] == [1, none, 2]
  expect machine.waiting_cycles(0) == 9
}

test "a loop counts its register down, and 0 means 256 times" {
  expect running("[A1] get 3, put x, top: add 10, loopx top, halt", 99).processors[0].a == 33
  expect running("[A1] top: loopy top, halt", 999).processors[0].worked == 256
}

test "a halted or empty processor isn't waiting" {
  machine = running("[A1] get 1, halt", 50)
  expect (machine.waiting_cycles(0), machine.waiting_cycles(1)) == (0, 0)
}

test "cycles on which nobody can move are skipped" {
  expect running("[A1] put beam", 1 << 60).waiting_cycles(0) == 1 << 60
}
