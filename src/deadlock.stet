// Finds the closed chains of waiting processors.
//
// A blocked processor waits for just one neighbor, so following the waits from any start either
// ends or goes round. A closed chain never opens again, so one look at the end of a run finds all.
import ./grid { Id }
import ./ideal { Run }
import ./machine { Machine }
import ./rules { State }
import ./walk { along_waits, awaited_by, end_of_waits }

// Each processor waits for the next, and the last waits for the first.
pub type Chain = List<Id>

pub fn find_all(machine: Machine) -> List<Chain> {
  claim every chain in result { is_closed(machine.state(), chain) }

  // None is missed: whoever is in any closed chain is in one of these.
  claim every ring: Chain {
    if is_closed(machine.state(), ring) {
      every id in ring {
        any chain in result { chain.has(id) }
      }
    }
  }

  var chains = List<Chain>()
  for start in 0..grid.count {
    invariant every ring: Chain {
      if is_closed(machine.state(), ring) and (any id in ring { id < start }) {
        any chain in chains {
          every id in ring { chain.has(id) }
        }
      }
    }

    if chain_from(machine, start) is some(chain) { chains.push(chain) }
  }

  chains
}

// Only a chain's lowest id finds it, so that it's reported once.
fn chain_from(machine: Machine, start: Id) -> Chain? {
  claim if result is some(found) { is_closed(machine.state(), found) }
  claim every ring: Chain {
    if is_led_by(machine.state(), ring, start) {
      result is some(found) and every id in ring { found.has(id) }
    }
  }

  var chain: Chain = [start]
  loop {
    invariant chain.size > 0 and chain[0] == start and is_path(machine.state(), chain)
    invariant every at in 1..chain.size { chain[at] != start }
    invariant every ring: Chain {
      if is_led_by(machine.state(), ring, start) {
        every id in chain { ring.has(id) }
      }
    }

    next = try machine.waits_for(chain[chain.size - 1])
    if next == start {
      prove every ring: Chain {
        if is_led_by(machine.state(), ring, start) {
          every id in ring { chain.has(id) }
        }
      } by {
        a_chain_has_no_way_out(machine.state(), ring, chain)
      }

      return chain
    }

    if next < start { return none }
    if chain.find(next) is some(at) {
      // The chain has a loop that leaves out its start, and so it never comes back there.
      prove every ring: Chain { not is_led_by(machine.state(), ring, start) } by {
        a_chain_has_no_way_out(machine.state(), ring, chain[at..])
      }

      return none
    }

    chain.push(next)
  }
}

// Follows the waits to a processor that isn't waiting for a neighbor. It's none if they go round.
pub fn follow_waits(machine: Machine, start: Id) -> Id? {
  spec state = machine.state()
  claim if result is some(end) {
    end == end_of_waits(state, start) and awaited_by(state, end) is none
  }

  claim if result is none { waits_go_round(state, start) }

  var path: List<Id> = [start]
  loop {
    invariant path.size > 0 and is_path(state, path) and path.all_distinct(id => Int(id))
    invariant every hops in 0..path.size { path[hops] == along_waits(state, start, hops) }

    proof pigeonhole_in_range(path, id => Int(id), 0, grid.count)
    last = path[path.size - 1]
    next = machine.waits_for(last) else {
      proof walk.waits_end_for_good(state, start, path.size - 1, grid.count)
      return last
    }

    if path.find(next) is some(at) {
      prove is_closed(state, path[at..])
      return none
    }

    path.push(next)
  }
}

// Returns the first cycle on which the whole chain was waiting.
pub fn closing_cycle(machine: Machine, chain: Chain) -> Int {
  chain.map(id => machine.activity[id].since).max() else panic("a chain is never empty")
}

spec fn is_path(state: State, chain: [Id]) -> Bool {
  every i in 0..chain.size - 1 { state.is_waiting_for(chain[i], chain[i + 1]) }
}

spec fn is_closed(state: State, chain: [Id]) -> Bool {
  chain.size > 0 and is_path(state, chain) and state.is_waiting_for(chain[chain.size - 1], chain[0])
}

// The waits from this processor lead into a closed chain.
pub spec fn waits_go_round(state: State, start: Id) -> Bool {
  any ring: Chain {
    is_closed(state, ring)
      and any hops in 0..grid.count { ring[0] == along_waits(state, start, hops) }
  }
}

spec fn is_led_by(state: State, chain: [Id], lowest: Id) -> Bool {
  is_closed(state, chain) and chain.has(lowest) and every id in chain { id >= lowest }
}

// Each waits for only one other, so a closed chain that meets another is all inside it.
proof fn a_chain_has_no_way_out(state: State, inner: [Id], outer: [Id]) {
  require is_closed(state, inner), is_closed(state, outer)
  claim if any id in inner { outer.has(id) } {
    every id in inner { outer.has(id) }
  }

  prove every i in 0..inner.size - 1 {
    if outer.has(inner[i]) { outer.has(inner[i + 1]) }
  }

  if inner.find_where(id => outer.has(id)) is some(first) {
    prove every i in first..inner.size { outer.has(inner[i]) }
    prove outer.has(inner[0])
  }
}

// Nobody who could have gone on is ever called deadlocked.
pub proof fn a_deadlock_is_for_good(state: State, chain: [Id], run: Run, cycle: Int, later: Int) {
  require is_closed(state, chain)
  decreases max(later - cycle, 0)

  // In any state, with the beam or without, none of a closed chain moves, and it's still closed.
  claim every with_beam: Bool {
    (every id in chain { not state.can_move(id, with_beam) })
      and is_closed(State { ..state, processors: state.after(with_beam) }, chain)
  }

  // So that's still true however long a run goes on from there.
  claim if 0 <= cycle <= later and run.state(cycle) == state {
    is_closed(run.state(later), chain)
      and every id in chain { run.worked(later, id) == run.worked(cycle, id) }
  }

  if 0 <= cycle < later and run.state(cycle) == state {
    a_deadlock_is_for_good(state, chain, run, cycle, later - 1)
    ideal.next_cycle(run, later - 1)
    prove every id in chain { not run.moves(later - 1, id) }
  }
}
