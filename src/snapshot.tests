import ./plain

fn random_machine(seed: u64) -> Machine { Machine.new(plain.random_programs(seed)) }

test "a snapshot brings the whole machine back" (seed: u64, cycles: u8) {
  var original = random_machine(seed), other = random_machine(seed)
  original.run_until(cycles)
  Snapshot.of(original).restore(edit other)
  expect other == original
}

test "the tallies of two stretches add up to the whole" (seed: u64, first: u8, second: u8) {
  var running = random_machine(seed)
  running.run_until(first)
  var sum = Snapshot.of(running).tally
  running.run_until(Int(first) + second)
  whole = Snapshot.of(running).tally
  sum.add(whole.after(sum), 1)
  expect sum == whole
}
