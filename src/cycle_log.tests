import random
import ./assembler
import ./capture { printed }
import ./frame
import ./picture_parser
import ./plain_frame
import ./plain_history { History }
import ./report

fn logged(programs: Str, target: Picture, span: Span, only: Selection? = none) -> Text {
  assembly = assembler.assemble(programs)
  log = CycleLog.new(assembly.programs, target, span, only)
  printed(write => log.print(assembly.listing, target, write))
}

test "any part of the log is the plain one" (seed: u64) {
  var rng = random.new(seed)
  (sample, width) = (plain_history.random_sample(edit rng), 1 + rng.below(6))
  text = plain_frame.random_picture(edit rng, width, 4)
  history = History.new(sample, plain_frame.parse(text))
  first = rng.below(history.cycles())
  span = Span { first, last: first + rng.below(40) }
  ids = List.filled_by<Id>(1 + rng.below(100), _ => rng.below(36))
  expect logged(sample.text, picture_parser.parse(text), span, Selection { ids })
    == history.log(span.first, span.last, ids.map(id => Int(id)))
}

test "a whole frame's log has the report's pixels, and its waits add up to the table's" (
  seed: u64,
) {
  var rng = random.new(seed)
  (sample, width) = (plain_history.random_sample(edit rng), 1 + rng.below(6))
  target = picture_parser.parse(plain_frame.random_picture(edit rng, width, 3))
  finished = frame.run(assembler.assemble(sample.text).programs, target)
  reported = printed(write => report.print(finished, :text, write))
  log = logged(sample.text, target, Span { first: 0, last: 999 })
  lines = log.lines()

  colors = lines.filter_map(each => each.cut_text(" is ").1?.cut(',').0)
  symbols = colors.map(color => ".123456789abcdef!"[color.to_int() else 16]).utf8_lossy()
  expect symbols == reported.lines()[1..4].map(row => row[..width]).join("")

  rows = (reported.cut_text("Waiting cycles").1 else panic("there's no table")).lines()[2..8]
  for id in 0..36 {
    own = lines.filter(each => each.starts_with("  {plain_history.name(id)}"))
    cell = if own.is_empty() { "-" } else { "{own.count(each => each.contains("(waits for"))}" }
    expect rows[id / 6].words().get(1 + id % 6) == cell
  }
}

test "a heading has the target's color, in whichever band it's kept" {
  var rng = random.new(1)
  text = plain_frame.random_picture(edit rng, 101, 301)
  (target, rows) = (picture_parser.parse(text), plain_frame.parse(text).rows)
  for position in 0..101 * 301 {
    expect target.color_at(position) == rows[position / 101][position % 101]
  }
}
