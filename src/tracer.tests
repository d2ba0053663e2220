import ./assembler
import ./plain_frame { any_run }
import ./screen { Screen }

// Draws up to `end` at a pace of 4, or until the tracer asks for a rest, and returns its length.
fn Tracer.draw(edit self, programs: Str, end: Size) -> Size {
  var scratch = Machine.new(assembler.assemble(programs).programs)
  var frame = Progress { state: Snapshot {}, screen: Screen.new() }
  loop {
    @follow(edit frame, end, any_run())
    if frame.screen.size == end { return 0 }
    rest = @learn(edit scratch, frame, due: 4 * frame.screen.size + 3, any_run())
    if rest > 0 { return rest }
  }
}

test "a loop takes a trace for each way round it, and they share their start" {
  var tracer = Tracer.new(row_size: 1, any_run())
  expect tracer.draw("[A1] add 1, loopx on, on: put beam", 3000) == 0
  expect tracer.actions.map(action => action.kind) == [:unknown, :add, :counts_on, :draw, :draw]
}

test "programs that never go the same way twice are left to the machine for a long while" {
  programs = List.filled_by(
    20,
    id => "[{grid.name(id)}] top: mul 5, add {2 * id + 1}, jneg top, loopx top, xor {id}",
  )
  var tracer = Tracer.new(row_size: 1, any_run())
  expect tracer.draw(programs.join("\n"), 100_000) > 50_000
  expect tracer.traces.is_empty()
}
