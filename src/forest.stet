// What the tracer's trees of actions mean. Each action was copied from some pixel's script, and
// any pixel that comes to it has had the same script so far.
import ./echo { same_addresses }
import ./ideal { Run }
import ./script { go_alike, share, start_alike }
import ./trace { Action }

// An action's place in the script of the pixel that it was recorded from.
pub spec data Place { position: Int, depth: Int }

pub spec data Forest {
  run: Run,
  places: List<Place>,  // one for each action
  samples: List<Int>,   // the pixel that each trace was recorded from
}

// Without its link, and apart from the gets after it.
pub spec fn bare(action: Action) -> Action {
  Action {
    kind: if action.kind == :gets { :get } else { action.kind },
    cell: action.cell,
    operand: action.operand,
  }
}

// A run of gets counts down to its last.
pub spec fn is_counted(actions: [Action], at: Int) -> Bool {
  0 <= at < actions.size and match actions[at].kind {
    :get => actions[at].number == 0
    :gets => at + 1 < actions.size
      and actions[at + 1].kind is :get | :gets
      and actions[at].number == actions[at + 1].number + 1
    else => true
  }
}

// These actions are a script, with its gets joined, and with no links yet.
pub spec fn spells(actions: [Action], plain: [Action]) -> Bool {
  opaque

  actions.size == plain.size and every at in 0..actions.size {
    bare(actions[at]) == plain[at] and actions[at].link == 0 and is_counted(actions, at)
  }
}

// A pixel whose script is like this one's until then may go on from that place.
pub spec fn is_reached(run: Run, place: Place, position: Int) -> Bool {
  start_alike(run, place.position, position)
    and share(script.of(run, place.position), script.of(run, position), place.depth)
}

// A failed test at this place may go on at that one.
pub spec fn is_fork(run: Run, from: Place, to: Place) -> Bool {
  opaque

  (own, theirs) = (script.of(run, from.position), script.of(run, to.position))
  is_reached(run, from, to.position)
    and to.depth == from.depth + 1
    and from.depth < min(own.size, theirs.size)
    and script.are_opposite(own[from.depth], theirs[from.depth])
}

// The tree at this place is for pixels that begin at the addresses of this cycle, after that gap.
pub spec fn is_root(run: Run, place: Place, cycle: Int, gap: Int) -> Bool {
  place.depth == 0
    and place.position >= 0
    and run.gap(place.position) == gap
    and same_addresses(run, run.start(place.position), cycle)
}

pub spec fn Forest.is_node(self, actions: [Action], at: Int) -> Bool {
  opaque

  if not (0 < at < actions.size == @places.size) { return false }
  (action, place) = (actions[at], @places[at])
  own = script.of(@run, place.position)
  place.position >= 0
    and 0 <= place.depth < own.size
    and bare(action) == own[place.depth]
    and is_counted(actions, at)
    and action.link < actions.size
    and if action.is_ending() {
      @samples.get(action.number) == place.position
        and (action.link == 0
          or is_root(
            @run,
            @places[action.link],
            @run.start(place.position + 1),
            @run.timing.pace - 1,
          ))
    } else {
      at + 1 < actions.size
        and @places[at + 1] == Place { ..place, depth: place.depth + 1 }
        and (action.link == 0 or is_fork(@run, place, @places[action.link]))
    }
}

pub spec fn Forest.explains(self, actions: [Action]) -> Bool {
  opaque

  claim if result { actions.size == @places.size > 0 }

  actions.size == @places.size > 0
    and actions[0].kind == :unknown
    and every at in 1..actions.size { @is_node(actions, at) }
}

// This pixel has come to that action, or to the unknown one.
pub spec fn Forest.leads(self, position: Int, at: Int) -> Bool {
  opaque

  at == 0 or (0 < at < @places.size and is_reached(@run, @places[at], position))
}

pub spec fn Forest.depth(self, at: Int) -> Int {
  if 0 <= at < @places.size { @places[at].depth } else { 0 }
}

// This pixel goes the way of the trace with that number.
pub spec fn Forest.takes(self, position: Int, number: Int) -> Bool {
  opaque

  0 <= number < @samples.size and go_alike(@run, @samples[number], position)
}

// Where a pixel goes from an action: on if its script has the same, or else along the test's link.
pub proof fn one_step(forest: Forest, actions: [Action], position: Int, at: Int) {
  spec own = script.of(forest.run, position)
  spec depth = forest.depth(at)

  require forest.explains(actions), 0 < at, forest.leads(position, at)

  claim at < actions.size and 0 <= depth < own.size and position >= 0 and is_counted(actions, at)
  claim bare(actions[at]) == own[depth] or script.are_opposite(bare(actions[at]), own[depth])
  claim if actions[at].is_ending() {
    depth == own.size - 1 and forest.takes(position, actions[at].number)
  } else {
    next = if bare(actions[at]) == own[depth] { at + 1 } else { Int(actions[at].link) }
    depth < own.size - 1
      and forest.leads(position, next)
      and (next == 0 or forest.depth(next) == depth + 1)
  }

  claim if actions[at].is_ending() and forest.run.gap(position + 1) == forest.run.timing.pace - 1 {
    forest.leads(position + 1, actions[at].link)
      and (actions[at].link == 0 or forest.depth(actions[at].link) == 0)
  }

  prove forest.is_node(actions, at)
  script.they_only_part_at_a_jump(forest.run, forest.places[at].position, position, depth)
  link = actions[at].link
  if not actions[at].is_ending() and link != 0 and bare(actions[at]) != own[depth] {
    prove is_fork(forest.run, forest.places[at], forest.places[link])
    prove script.of(forest.run, forest.places[link].position)[depth] == own[depth]
  }
}

// The pixel has come to this action, with the memory that its script gives from `first` so far.
pub spec fn Forest.is_playing(
  self,
  position: Int,
  first: trace.Memory,
  at: Int,
  memory: trace.Memory,
) -> Bool {
  opaque

  position >= 0
    and script.is_loaded(first, @run.processors(@run.start(position)))
    and @leads(position, at)
    and (at == 0 or memory == script.played(script.of(@run, position), @depth(at), first))
}

pub proof fn one_action_played(
  forest: Forest,
  actions: [Action],
  position: Int,
  first: trace.Memory,
  at: Int,
  memory: trace.Memory,
) {
  spec run = forest.run

  require forest.explains(actions), forest.is_playing(position, first, at, memory)

  claim 0 <= at < actions.size
    and (at == 0) == (actions[at].kind == :unknown)
    and is_counted(actions, at)
  claim if at > 0 and not actions[at].is_ending() {
    next = if script.passes(actions[at], memory) { at + 1 } else { Int(actions[at].link) }
    forest.is_playing(position, first, next, script.applied(actions[at], memory))
  }

  claim if actions[at].is_ending() {
    run.pixel(position) == (if actions[at].kind == :draw { memory[0] % 16 } else { 16 })
      and forest.takes(position, actions[at].number)
      and script.is_loaded(memory, run.processors(run.start(position + 1)))
      and (run.gap(position + 1) != run.timing.pace - 1
        or forest.is_playing(position + 1, memory, actions[at].link, memory))
  }

  if at > 0 {
    one_step(forest, actions, position, at)
    script.it_does_what_the_machine_does(run, position, first)
    own = script.of(run, position)[forest.depth(at)]
    prove script.outcome(actions[at], memory) == script.outcome(own, memory)
  }
}

pub spec fn Forest.is_ending(self, at: Int) -> Bool {
  0 < at < @places.size and @places[at].depth == script.of(@run, @places[at].position).size - 1
}

// A test may link to its fork, and an ending to the tree for the next pixel in the row.
pub spec fn Forest.may_link(self, from: Int, to: Int) -> Bool {
  0 < from < @places.size
    and 0 < to < @places.size
    and if @is_ending(from) {
      is_root(@run, @places[to], @run.start(@places[from].position + 1), @run.timing.pace - 1)
    } else {
      is_fork(@run, @places[from], @places[to])
    }
}

// The rest of a new trace, from this place, belongs after that test. Or the tree is empty.
pub spec fn Forest.is_way_out(self, root: Int, test: Int, rest: Place) -> Bool {
  if root == 0 { return test == 0 and rest.depth == 0 }
  0 < test < @places.size and not @is_ending(test) and is_fork(@run, @places[test], rest)
}

pub proof fn a_link_is_added(
  forest: Forest,
  before: [Action],
  after: [Action],
  from: Int,
  to: u16,
) {
  require forest.explains(before), forest.may_link(from, to)
  require after == before.with_item_at(from, Action { ..before[from], link: to })
  claim forest.explains(after)
}

// With a pixel's script added, but for the first actions, which its tree already has.
pub spec fn Forest.with_trace(self, position: Int, shared: Int) -> Forest {
  opaque

  require 0 <= shared <= script.of(@run, position).size
  claim result.run == @run and result.samples == @samples + [position]
  claim result.places.size == @places.size + script.of(@run, position).size - shared
  claim every at in 0..result.places.size {
    result.places[at]
      == if at < @places.size {
        @places[at]
      } else {
        Place { position, depth: at - @places.size + shared }
      }
  }

  added = range_list(shared, script.of(@run, position).size).map(depth => Place { position, depth })
  Forest { run: @run, places: @places + added, samples: @samples + [position] }
}

pub proof fn a_trace_is_added(
  forest: Forest,
  before: [Action],
  after: [Action],
  recorded: [Action],
  position: Int,
  shared: Int,
) {
  require forest.explains(before), position >= 0, spells(recorded, script.of(forest.run, position))
  require 0 <= shared < recorded.size, recorded[recorded.size - 1].number == forest.samples.size
  require after == before + recorded[shared..]
  claim forest.with_trace(position, shared).explains(after)
}
