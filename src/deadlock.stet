// Finds the closed chains of waiting processors.
//
// A blocked processor waits for just one neighbor, so following the waits from any start either
// ends or goes round. A closed chain never opens again, so one look at the end of a run finds all.
import ./grid { Id }
import ./machine { Machine }
import ./rules { State, follows, has_stayed }

// Each processor waits for the next, and the last waits for the first.
pub type Chain = List<Id>

pub fn find_all(machine: Machine) -> List<Chain> {
  claim every chain in result { is_closed(machine.state(), chain) }

  var chains = List<Chain>()
  for start in 0..grid.count {
    if chain_from(machine, start) is some(chain) { chains.push(chain) }
  }

  chains
}

// Only a chain's lowest id finds it, so that it's reported once.
fn chain_from(machine: Machine, start: Id) -> Chain? {
  claim if result is some(found) { is_closed(machine.state(), found) }

  var chain: Chain = [start]
  loop {
    next = try machine.waits_for(chain[chain.size - 1])
    if next == start { return chain }
    if next < start or chain.has(next) { return none }
    chain.push(next)
  }
}

// Returns the first cycle on which the whole chain was waiting.
pub fn closing_cycle(machine: Machine, chain: Chain) -> Int {
  chain.map(id => machine.activity[id].since).max() else panic("a chain is never empty")
}

spec fn is_closed(state: State, chain: [Id]) -> Bool {
  chain.size > 0
    and state.is_waiting_for(chain[chain.size - 1], chain[0])
    and every i in 0..chain.size - 1 { state.is_waiting_for(chain[i], chain[i + 1]) }
}

// Nobody in a closed chain moves on the next cycle, and it's still closed after that. So nobody who
// could have gone on is ever called deadlocked.
pub proof fn a_closed_chain_never_moves(
  before: Machine,
  after: Machine,
  with_beam: Bool,
  chain: [Id],
) {
  require is_closed(before.state(), chain), follows(before, after, with_beam)
  claim every id in chain { has_stayed(before, after, id) }
  claim is_closed(after.state(), chain)
}
