// Finds the closed chains of waiting processors.
//
// A blocked processor waits for just one neighbor, so following the waits from any start either
// ends or goes round. A closed chain never opens again, so one look at the end of a run finds all.
import ./grid { Id }
import ./machine { Machine }

// Each processor waits for the next, and the last waits for the first.
pub type Chain = List<Id>

pub fn find_all(machine: Machine) -> List<Chain> {
  var chains = List<Chain>()
  for start in 0..grid.count {
    if chain_from(machine, start) is some(chain) { chains.push(chain) }
  }

  chains
}

// Only a chain's lowest id finds it, so that it's reported once.
fn chain_from(machine: Machine, start: Id) -> Chain? {
  var chain: Chain = [start]
  loop {
    next = try machine.waits_for(chain[chain.size - 1])
    if next == start { return chain }
    if next < start or chain.has(next) { return none }
    chain.push(next)
  }
}

// Returns the first cycle on which the whole chain was waiting.
pub fn closing_cycle(machine: Machine, chain: Chain) -> Int {
  chain.map(id => machine.activity[id].since).max() else panic("a chain is never empty")
}
