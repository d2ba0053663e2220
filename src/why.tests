import random
import ./assembler
import ./picture_parser
import ./plain_frame
import ./plain_history { History }

fn expect_plain_explanation(seed: u64) -> Text {
  var rng = random.new(seed)
  sample = plain_history.random_sample(edit rng)
  timing = "lead {rng.below(40)}\npace {1 + rng.below(16)}\nblank {rng.below(2) * rng.below(9)}\n"
  text = timing + "{"1".repeat(1 + rng.below(5))}\n".repeat(1 + rng.below(3))

  assembly = assembler.assemble(sample.text)
  found = explain(frames.run(assembly.programs, picture_parser.parse(text)), assembly.listing)
  expect found == History.new(sample, plain_frame.parse(text)).why()
  found
}

test "the explanation is the one that a walk back through every cycle gives" (seed: u64) {
  _ = expect_plain_explanation(seed)
}

test "the generated programs lead to every kind of explanation" {
  found = List.filled_by(400, seed => expect_plain_explanation(u64(seed))).join("")
  for kind in ["No pixel", "ready on", "ready.\nHeld up from", "deadlock", "halted", "no program"] {
    expect found.contains(kind)
  }
}
