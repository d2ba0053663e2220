import random
import ./assembler
import ./plain { Plain }

// Returns each chain's names, and the cycle on which it closed.
fn chains_in(text: Str, cycles: Int = 50) -> List<Text> {
  var machine = Machine.new(assembler.assemble(text).programs)
  machine.run_until(cycles)
  find_all(machine).map(chain => "{chain.map(grid.name).join(" ")} {closing_cycle(machine, chain)}")
}

test "two neighbors that both send, or both receive, are a chain" {
  expect chains_in("[A1] put right\n[B1] put left") == ["A1 B1 0"]
  expect chains_in("[C3] get down\n[C4] get 1, get 2, get up") == ["C3 C4 2"]
}

test "two processors that are about to meet aren't a chain" {
  expect chains_in("[A1] put right\n[B1] get left", each(0, 1)).is_empty()
}

test "a chain isn't reported before it closes" {
  text = "[A1] get right\n[B1] top: loopx top, get left"
  expect chains_in(text, 255).is_empty() and chains_in(text, 256) == ["A1 B1 256"]
}

test "waiting for the beam, or for a halted, empty or busy processor, is no deadlock" {
  expect chains_in("[B1] put left\n[A1] {each("put beam", "halt", "", "top: jmp top")}").is_empty()
}

test "those that only wait on a chain aren't in it, and each chain is found once" {
  ring = "[B2] get right\n[C2] put down\n[C3] get left\n[B3] get up\n"
  expect chains_in(ring + "[B1] put down\n[D3] get left\n[E6] get right\n[F6] get left")
    == ["B2 C2 C3 B3 0", "E6 F6 0"]
}

test "a chain can take in the whole grid" {
  text = """
    [A1 B1 C1 D1 E1 B3 C3 D3 E3 B5 C5 D5 E5] get right
    [C2 D2 E2 F2 C4 D4 E4 F4 B6 C6 D6 E6 F6] get left
    [F1 B2 F3 B4 F5] get down
    [A2 A3 A4 A5 A6] get up
    """
  expect chains_in(text).map(chain => chain.words().count() - 1) == [36]
}

// Some of these are in a chain in most runs, where few of the programs that talk properly are.
fn quarreling_programs(seed: u64) -> assembler.Programs {
  var programs = plain.random_programs(seed), rng = random.new(seed)
  for edit bytes in programs {
    if bytes.size < 16 and rng.below(2) == 0 { bytes.push(u8(120 * rng.below(2) + rng.below(4))) }
  }

  programs
}

test "just those whose waits lead back to them are reported, and they never move again" (
  seed: u64,
) {
  programs = quarreling_programs(seed)
  var machine = Machine.new(programs), model = Plain.new(programs)
  for _ in 0..seed % 40 {
    _ = machine.meet_beam()
    _ = model.step(with_beam: true)
  }

  var expected = List<Int>()
  for id in 0..36 {
    var at = model.blocker(id)
    for _ in 0..36 {
      if at is some(other) and other != id { at = model.blocker(other) }
    }

    if at == id { expected.push(id) }
  }

  reported = find_all(machine).flat_map(chain => chain.map(id => Int(id)))
  expect reported.sorted() == expected

  waited = reported.map(id => model.cells[id].waited)
  for _ in 0..30 { _ = model.step(with_beam: true) }
  expect reported.map(id => model.cells[id].waited - 30) == waited
}
