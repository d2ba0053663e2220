// The walk back in time that --why is defined by, on the ideal machine. It's never run.
import ./code { Address }
import ./grid { Id }
import ./ideal { Run }
import ./processor
import ./rules { State }

pub spec fn awaited_by(state: State, id: Id) -> Id? {
  opaque

  claim every other in 0..grid.count { (result == other) == state.is_waiting_for(id, other) }

  partner = try processor.partner_for(state.instruction(id), id)
  if state.is_waiting_for(id, partner) { partner } else { none }
}

// Goes to the neighbor that's waited for, so many times, or until one isn't waiting for any.
pub spec fn along_waits(state: State, start: Id, hops: Int) -> Id {
  opaque

  if hops <= 0 { return start }
  id = along_waits(state, start, hops - 1)
  awaited_by(state, id) else id
}

pub spec fn end_of_waits(state: State, start: Id) -> Id { along_waits(state, start, grid.count) }

pub spec data Charge { cycle: Int, id: Id, address: Address }

// What's charged, earliest first, by a walk that starts at this processor on this cycle.
pub spec fn back_from(run: Run, cycle: Int, start: Id) -> [Charge] {
  opaque

  // Each cycle of its span is charged exactly once.
  claim every k in 0..result.size { result[k].cycle == cycle + 1 - result.size + k }

  if cycle < 0 { return [] }
  state = run.state(cycle)
  id = end_of_waits(state, start)
  if state.instruction(id) == :put(:beam) { return [] }
  back_from(run, cycle - 1, id) + [Charge { cycle, id, address: state.processors[id].address }]
}

pub spec fn Charge.is_fair(self, run: Run) -> Bool {
  run.moves(@cycle, @id) and run.processors(@cycle)[@id].address == @address
}

pub proof fn waits_end_for_good(state: State, start: Id, hops: Int, more: Int) {
  require 0 <= hops <= more, awaited_by(state, along_waits(state, start, hops)) is none
  decreases more
  claim along_waits(state, start, more) == along_waits(state, start, hops)

  if hops < more { waits_end_for_good(state, start, hops, more - 1) }
}

pub proof fn a_mover_waits_for_nobody(run: Run, cycle: Int, id: Id) {
  require run.moves(cycle, id)
  claim end_of_waits(run.state(cycle), id) == id

  waits_end_for_good(run.state(cycle), id, 0, grid.count)
}

// A wait for a neighbor only ends because that neighbor moved on the cycle before.
pub proof fn a_wait_leads_to_the_partner(run: Run, cycle: Int, id: Id) {
  require cycle >= 0, run.moves(cycle, id), run.since(cycle, id) != cycle
  require run.state(cycle).instruction(id) != :put(:beam)
  claim processor.partner_for(run.state(cycle).instruction(id), id) is some(partner)
    and run.moves(cycle - 1, partner)
    and run.since(cycle, partner) == cycle
    and back_from(run, cycle - 1, id) == back_from(run, cycle - 1, partner)

  ideal.next_cycle(run, cycle - 1)
  prove not run.moves(cycle - 1, id)
  if processor.partner_for(run.state(cycle).instruction(id), id) is some(partner) {
    prove run.state(cycle - 1).is_waiting_for(id, partner) and run.moves(cycle - 1, partner)
    a_mover_waits_for_nobody(run, cycle - 1, partner)
    waits_end_for_good(run.state(cycle - 1), id, 1, grid.count)
  }
}

// Nobody is charged for a cycle that they spent waiting or halted.
pub proof fn only_movers_are_charged(run: Run, cycle: Int, id: Id) {
  require cycle >= 0, run.moves(cycle, id)
  decreases cycle
  claim every charge in back_from(run, cycle, id) { charge.is_fair(run) }

  a_mover_waits_for_nobody(run, cycle, id)
  instruction = run.state(cycle).instruction(id)
  if cycle > 0 and instruction != :put(:beam) {
    if run.moves(cycle - 1, id) {
      only_movers_are_charged(run, cycle - 1, id)
    } else {
      a_wait_leads_to_the_partner(run, cycle, id)
      only_movers_are_charged(run, cycle - 1, processor.partner_for(instruction, id) else id)
    }
  }
}
