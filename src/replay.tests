import ./pixel { Pixel }
import ./plain_frame

// Stands in for a machine in which A1 counts pixels in three bytes, and B1 adds up how often that
// count has reached the period and begun again.
fn count_on(edit frame: Progress, pixels: Size, period: Int) {
  total = Int(frame.state.cells.load_le32(0)) + pixels
  frame.state.cells.store_le32(0, u32(total % period))
  frame.state.cells[4] +%= u8.wrap(total / period)
  frame.state.tally.worked[0] += pixels
  frame.state.tally.worked[1] += total / period
  frame.screen.extend(List<Pixel>.filled(pixels, 0))
}

data Counter { period: Int, drawn: Int = 0 }

Counter is Painter {
  spec fn can_paint(self, _run: Run, _step: Size) -> Bool { false }

  fn paint(
    edit self,
    edit frame: Progress,
    count: Size,
    _run: ProofOnly<Run>,
    _step: ProofOnly<Size>,
  ) {
    count_on(edit frame, count, @period)
    @drawn += count
  }
}

// Returns how many pixels had to be drawn.
fn drawn_in(pixels: Size, period: Int) -> Int {
  var frame = Progress { state: Snapshot {}, screen: Screen.new() }
  var replayer = Replayer.new(step: 1), counter = Counter { period }
  replayer.cover(edit frame, pixels, edit counter, plain_frame.any_run())
  expect frame.screen.size == pixels and replayer.legs.size <= most_legs
  expect frame.state.cells.load_le32(0) == pixels % period
  expect frame.state.cells[4] == pixels / period % 256
  expect frame.state.tally.worked[..2] == [pixels, pixels / period]
  counter.drawn
}

test "a period is found whatever its length, though a slow counter goes on beside it" {
  expect drawn_in(1_000_000, period: each(4096, 5003, 9000)) < 50_000
}

test "what never repeats is all drawn, and the legs don't pile up" {
  expect drawn_in(5_000_000, period: 1 << 24) == 5_000_000
}
