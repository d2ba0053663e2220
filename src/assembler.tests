import random
import ./code { Instruction }
import ./plain_mistakes

fn mistake_in(text: Str) -> Text {
  _ = assemble(text) catch e { return "{e.line}: {e.message}" }
  "none"
}

test "a program becomes bytes, with its labels resolved" {
  programs =
    assemble("# stripes\n[A1]\n  get 0x1f\ntop: put beam  # draw\n  loopx top, halt\n").programs
  expect programs[0] == [0x07, 0x1f, 0x7f, 0xd2, 0xff]
  expect programs[1..].all(program => program.is_empty())
}

test "a heading can name several processors, and labels belong to their section" {
  programs =
    assemble("[B1 c1] again: get right, jmp again\r\n[A2] put up, again: jmp again").programs
  expect programs[1] == [0x03, 0x80] and programs[2] == programs[1]
  expect programs[6] == [0x78, 0x81]
}

test "each instruction's name means what README.md says" {
  (text, meaning) = each<(Str, Instruction)>(
    ("get up", :calculate(:get, :neighbor(:up))),
    ("add down", :calculate(:add, :neighbor(:down))),
    ("sub left", :calculate(:subtract, :neighbor(:left))),
    ("mul right", :calculate(:multiply, :neighbor(:right))),
    ("and a", :calculate(:bit_and, :register(:a))),
    ("or x", :calculate(:bit_or, :register(:x))),
    ("xor y", :calculate(:bit_xor, :register(:y))),
    ("shl 0", :calculate(:shift_left, :number(0))),
    ("shr 010", :calculate(:shift_right, :number(10))),
    ("min 255", :calculate(:minimum, :number(255))),
    ("max 0xAb", :calculate(:maximum, :number(171))),
    ("put y", :put(:register(:y))),
    ("jmp top", :jump(:always, 0)),
    ("jz top", :jump(:zero, 0)),
    ("jnz top", :jump(:not_zero, 0)),
    ("jneg top", :jump(:negative, 0)),
    ("jpos top", :jump(:not_negative, 0)),
    ("loopx top", :jump(:count_x, 0)),
    ("loopy top", :jump(:count_y, 0)),
    ("halt", :halt),
  )
  expect assemble("[B2] top: {text}").programs[7] == meaning.encode()
}

test "an instruction is listed by its line, its place and its words, in grid order" {
  text = "# two\n[A2 B1] top:, add \t 0x1B ,, a: b: jmp  top # go\n\n, get 007\r\n[A1]halt\n[C1]"
  listed = assemble(text).listing
  expect listed.entries.map(entry => "{grid.name(entry.id)} {entry.address} {entry.caption.value}")
    == [
      "A1 0 5.1 halt", "B1 0 2.1 add 0x1B", "B1 2 2.2 jmp top", "B1 3 4.1 get 007",
      "A2 0 2.1 add 0x1B", "A2 2 2.2 jmp top", "A2 3 4.1 get 007",
    ]
  expect listed.entries.all(entry => listed.caption(entry.id, entry.address) == entry.caption.value)
}

test "a label at the end means the start, even in a full processor" {
  expect assemble("[A1] jz end, {"put a,".repeat(15)} end:").programs[0][0] == 0x90
}

test "sixteen bytes fit, and seventeen don't" {
  expect assemble("[A1] {"add 1,".repeat(8)}").programs[0].size == 16
  expect mistake_in("[A1] put x\n{"add 1\n".repeat(8)}")
    == "9: this doesn't fit in a processor's 16 bytes"
}

test "each mistake in a programs file names its line" {
  expect mistake_in("\nget 1") == "2: expected a heading such as [A1] before any instruction"
  expect mistake_in("[A1") == "1: expected ]"
  expect mistake_in("[A1 halt [B1]") == "1: 'halt' isn't a processor from A1 to F6"
  expect mistake_in("[]") == "1: the heading names no processor"
  expect mistake_in("[G1]") == "1: 'G1' isn't a processor from A1 to F6"
  expect mistake_in("[A1]\n[B1 a1]") == "2: A1 already has a program"
  expect mistake_in("[A1] fly up") == "1: 'fly' isn't an instruction"
  expect mistake_in("[A1] halt now") == "1: halt takes nothing"
  expect mistake_in("[A1] jmp") == "1: jmp takes a label"
  expect mistake_in("[A1] here:\n[B1] jmp here") == "2: there's no label 'here'"
  expect mistake_in("[A1] here:\nhere:") == "2: the label 'here' is used twice"
  expect mistake_in("[A1] get 1 here: halt") == "1: a label must be one word"
  expect mistake_in("[A1] put 3") == "1: put takes up, down, left, right, a, x, y or beam"
  expect mistake_in("[A1] add {each("", "256", "-1", "beam", "1 2", "0x", "9".repeat(30))}")
    == "1: add takes up, down, left, right, a, x, y or a number from 0 to 255"
}

test "a label on a bad line counts, if it's one word and under the same heading" {
  expect mistake_in("[A1] jmp end\n{each("halt [B1]\nend:", "end\r:", "end:\r", ": end:")}")
    .starts_with("2: ")
  expect mistake_in("[A1] jmp end\n{each("get 1 end:", "halt\rend:", "[B1 end:", "[A1] end:")}")
    == "1: there's no label 'end'"
}

fn expect_first_mistake(edit rng: random.Rng) -> Text {
  sample = plain_mistakes.random_sample(edit rng)
  found = mistake_in(sample.text())
  expect sample.right_answers().has(found)
  found
}

test "whatever mistakes a file has, one of its first bad line's is reported" (seed: u64) {
  var rng = random.new(seed)
  for _ in 0..100 { _ = expect_first_mistake(edit rng) }
}

test "the generated files lead to every kind of answer" {
  var rng = random.new(1)
  found = List.filled_by(2000, _ => expect_first_mistake(edit rng)).join("\n")
  kinds = [
    "none", "CR alone", "expected a heading", "expected ]", "no processor", "Z9", "already",
    "begin its line", "one word", "twice", "no label", "bogus", "takes", "16 bytes", "edge", "beam",
  ]
  for kind in kinds { expect found.contains(kind) }
}

test "nobody may reach over the edge, and only the corner reaches the beam" {
  expect mistake_in("[E1 F1]\nget right") == "2: F1 is at the edge, so it can't use right"
  expect mistake_in("[A2] put left") == "1: A2 is at the edge, so it can't use left"
  expect mistake_in("[A1 B1] put beam") == "1: only A1 reaches the beam, and this is B1"
}

test "a heading that doesn't begin its line is refused, and isn't taken for a label" {
  expect mistake_in(each("[A1] add 1, put beam, [B1]top: add 1", "[B1][C1]top: put left"))
    == "1: a heading must begin its line"
}

test "wherever a heading is put, it's refused or its processor gets what follows" {
  text = each("[A1] top: add 1, put beam\nend : halt", "[A1]top:add 1,put beam\nend:halt")
  at = each(0..text.size)
  programs = assemble("{text[..at]}[B1]{text[at..]}").programs catch _ { return }
  expect programs[1].ends_with(Instruction.halt.encode())
}

test "damaged text is assembled or refused, without a panic" (position: u8, byte: u8?) {
  var text = copy "[A1] top: get 0x1f, put beam # hi\n[B2 C2]\nsub up, loopy end, halt, end:".bytes
  at = Int(position) % text.size
  if byte is some(new) { text[at] = new } else { text.truncate(at) }
  _ = mistake_in(text.utf8_lossy())
}
