// A slow and obvious log and explanation, which keep the plain machine as it was on every cycle,
// and files to compare them with the real ones on.
import random
import ./assembler
import ./code { Instruction }
import ./plain { Plain }
import ./plain_frame { Target }

// A programs file, and the caption of each instruction by its processor and address.
pub data Sample { text: Text, captions: Map<(Int, Int), Text> }

// Writes out some of the plain machine's random programs, with a label on every instruction.
pub fn random_sample(edit rng: random.Rng) -> Sample {
  var sample = Sample { text: "", captions: Map() }, line = 1
  for id, bytes in reverse plain.random_programs(u64(rng.below(1 << 30))) {
    var addresses = List<Int>(), at = 0, place = 0
    while at < bytes.size {
      addresses.push(at)
      at += code.decode(bytes[at..]).size()
    }

    sample.text.add("\n[{name(id)}]")
    line += 1
    for address in addresses {
      if rng.below(3) == 0 {
        sample.text.add("\n")
        (line, place) = (line + 1, 0)
      }

      words = spell(code.decode(bytes[address..]), id, addresses)
      place += 1
      sample.text.add(" at{address}: {words},")
      sample.captions[(id, address)] = "{line}.{place} {words}"
    }
  }

  sample
}

// What the assembler would refuse becomes a halt, or a jump to the start.
fn spell(instruction: Instruction, id: Int, addresses: [Int]) -> Text {
  match instruction {
    :calculate(_, :neighbor(side)) | :put(:neighbor(side)) if plain.beside(id, Int(side)) is none =>
      "halt"
    :calculate(operation, :neighbor(side)) => "{operation.mnemonic} {side.name}"
    :calculate(operation, :register(register)) => "{operation.mnemonic} {register.name}"
    :calculate(operation, :number(number)) => "{operation.mnemonic} {number}"
    :put(:neighbor(side)) => "put {side.name}"
    :put(:register(register)) => "put {register.name}"
    :put(:beam) if id == 0 => "put beam"
    :jump(condition, to) => "{condition.mnemonic} at{if addresses.has(to) { to } else { 0 }}"
    else => "halt"
  }
}

pub fn name(id: Int) -> Text { "{["A", "B", "C", "D", "E", "F"][id % 6]}{id / 6 + 1}" }

data Visit { row: Int, column: Int, taken: Int?, wanted: Int }

pub type History {
  pub readonly states: List<Plain>,  // as each cycle begins, and then as the frame leaves it
  visits: Map<Int, Visit>,           // the beam's, by cycle
  captions: Map<(Int, Int), Text>,
}

pub fn History.new(sample: Sample, target: Target) -> History {
  var model = Plain.new(assembler.assemble(sample.text).programs)
  var states: List<Plain> = [model], visits = Map<Int, Visit>(), idle = Int(target.timing.lead)
  for row, colors in target.rows {
    for column, wanted in colors {
      for _ in 0..idle {
        _ = model.step(with_beam: false)
        states.push(model)
      }

      visits[states.size - 1] = Visit { row, column, taken: model.step(with_beam: true), wanted }
      states.push(model)
      idle = target.timing.pace - 1
    }

    idle += target.timing.blank
  }

  History { states, visits, captions: sample.captions }
}

pub fn History.cycles(self) -> Int { @states.size - 1 }

pub fn History.log(self, from: Int, to: Int, only: [Int]) -> Text {
  var text = ""
  for cycle in from..=min(to, @cycles() - 1) {
    text.add("Cycle {cycle}{@verdict(cycle)}\n")
    for id, cell in @states[cycle].cells {
      if cell.bytes.is_empty() or not only.has(id) { continue }
      text.add("  {name(id)} ")
      for k, value in cell.registers { text.add("{["a", "x", "y"][k]}={value}".pad_end(6)) }
      text.add("{@caption(id, cell.at)}{@note(cycle, id)}\n")
    }
  }

  text
}

fn History.caption(self, id: Int, address: Int) -> Text {
  @captions.get((id, address)) else panic("there's no instruction there")
}

fn History.verdict(self, cycle: Int) -> Text {
  visit = @visits.get(cycle) else return ""
  start = ": row {visit.row}, column {visit.column} is"
  color = (visit.taken else return "{start} late") % 16
  "{start} {color}" + if color == visit.wanted { "" } else { ", but should be {visit.wanted}" }
}

// It goes by what the cycle changed, where the real log looks ahead.
fn History.note(self, cycle: Int, id: Int) -> Text {
  (before, after) = (@states[cycle].cells[id], @states[cycle + 1].cells[id])
  if after.waited > before.waited {
    return " (waits for {@states[cycle].blocker(id).map(name) else "the beam"})"
  }

  for side in 0..4 {
    other = name(plain.beside(id, side) else continue)
    if after.sent[side].get(before.sent[side].size) is some(value) {
      return " (sends {value} to {other})"
    }

    if after.received[side].get(before.received[side].size) is some(value) {
      return " (receives {value} from {other})"
    }
  }

  if id == 0 and @visits.get(cycle)?.taken is some(value) {
    " (sends {value} to the beam)"
  } else {
    ""
  }
}

pub fn History.why(self) -> Text {
  end = @cycles()
  due = @visits.filter_map((cycle, visit) => if visit.taken is none { cycle } else { none }).min()
    else return "No pixel was late.\n"
  opening = "The first late pixel was due on cycle {due}, and"
  for cycle in due + 1..=end {
    if @states[cycle].cells[0].wish() == :draw {
      return "{opening} ready on cycle {cycle}.\n{@walk_back(cycle - 1)}"
    }
  }

  reason = match follow(@states[end], 0) {
    none => "Held up by a deadlock.\n"
    some(id) if @states[end].cells[id].bytes.is_empty() =>
      "Held up by {name(id)}, which has no program.\n"
    some(id) if @states[end].cells[id].wish() == :stop =>
      "Held up by {name(id)}, which has halted.\n"
    else => @walk_back(end - 1)
  }

  "{opening} never ready.\n{reason}"
}

fn follow(state: Plain, start: Int) -> Int? {
  var id = start
  for _ in 0..100 { id = state.blocker(id) else return id }
  none
}

fn History.walk_back(self, last: Int) -> Text {
  var charged = List<(Int, Int)>(), id = 0, first = last
  for cycle in reverse 0..=last {
    id = follow(@states[cycle], id) else panic("the walk came to a deadlock")
    cell = @states[cycle].cells[id]
    if cell.wish() == :draw { break }

    // The instruction really finishes on this cycle.
    expect cell.wish() != :stop and @states[cycle + 1].cells[id].waited == cell.waited
    charged.push((id, cell.at))
    first = cycle
  }

  var text = "Held up from cycle {first} to {last} by:\n"
  for place in Set.of(charged).keys().sorted() {
    text.add(
      "  {name(place.0)} {@caption(place.0, place.1)}: {charged.count(each => each == place)}\n"
    )
  }

  text
}
