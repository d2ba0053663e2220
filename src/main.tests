// Runs the real main on a simulated machine, for the tests in input.tests and main_*.tests.
import server/scenarios { CommandResult, run_command }

pub const relay = "[A1] get right, put beam\n[B1] add 1, put left\n"

pub const stuck =
  "[A1] get 1, put beam, get right\n[B1] get left\n[C1] put down\n[D1] get right\n[E1] halt"

pub const ramp = "lead 2\npace 2\n123\n456\n"

pub const drawn_with_hash = "# isn't a color: for a comment, put spaces around it"
pub const lone_cr = "a line must end with LF or CR LF, and not with CR alone"

// Plays a scene on a new machine, whose only files are p.asm and t.pic.
pub fn with_files(programs: [u8], target: [u8], scene: fn()) {
  scenarios.run(main, autostart: false, files: [("p.asm", programs), ("t.pic", target)], scene)
}

pub fn run_on(
  programs: [u8],
  target: [u8],
  options: Str = "",
  has_terminal: Bool = false,
) -> CommandResult {
  var outcome = CommandResult {}
  with_files(programs, target, () => {
    outcome = run_command("p.asm t.pic {options}".trim(), has_terminal: has_terminal)
  })

  outcome
}

// What the tool does with a bad file. The place is the file's name, and any line's number.
pub fn refused(place: Str, message: Str) -> CommandResult {
  CommandResult { exit_code: 2, stderr: "brigade: {place}: {message}\n" }
}

// The report's table, without its last line's ending. Those who aren't listed have no program.
pub fn waiting_table(waits: [(Str, Int)], out_of: Int, bytes: Int) -> Text {
  (columns, width) = (["A", "B", "C", "D", "E", "F"], "{out_of}".size + 2)
  var text = "Waiting cycles, out of {out_of}\n "
  for column in columns { text.add(column.pad_start(width)) }
  for row in 1..=6 {
    text.add("\n{row}")
    for column in columns {
      own = waits.first_where(wait => wait.0 == "{column}{row}")
      text.add((own.map(wait => "{wait.1}") else "-").pad_start(width))
    }
  }

  "{text}\n{bytes} bytes in {waits.size} processor{if waits.size == 1 { "" } else { "s" }}"
}

// Expects the options to add just this after a blank line, in both styles, and to change no more.
pub fn expect_added(programs: Str, target: Str, options: Str, added: Str, pace: Str = "") {
  for style in display.Style.all {
    usual = run_on(programs, target, "--style {style.name} {pace}")
    expect run_on(programs, target, "{options} --style {style.name} {pace}")
      == CommandResult { exit_code: usual.exit_code, stdout: "{usual.stdout}\n{added}" }
  }
}
