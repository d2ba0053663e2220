// brigade PROGRAMS PICTURE
//
// Exits with 0 if the programs draw the picture, with 1 if they don't, with 2 for bad input, and
// with 3 if the output was lost.
import cli
import io
import system
import ./assembler { Assembly }
import ./cycle_log { CycleLog }
import ./display
import ./frame { Frame }
import ./input { BadInput }
import ./picture
import ./report
import ./why

// Runs a grid of tiny processors for one frame, and compares what they draw with a target picture.
data Options {
  programs: cli.File,
  picture: cli.File,
  pace: picture.Pace?,  // give the beam N cycles a pixel, whatever the picture says
  style: display.Style?,  // how to draw; the default is color on a terminal, and text elsewhere
  why: Bool,  // say which instructions held up the first late pixel
  log: cycle_log.Span?,  // show what each processor does on these cycles, or on just one
  only: cycle_log.Selection?,  // keep just these processors in the log, as in A1,B2
} where only is none or log is not none, "--only needs --log"

Options is cli.Cli {
  programs as "PROGRAMS",
  picture as "PICTURE",
  style as "--style",
  log as "--log FROM-TO",
  only as "--only NAMES"
}

type Output { assembly: Assembly, frame: Frame, explains: Bool, log: CycleLog? }
  claim @frame.programs == @assembly.programs

fn run(options: Options) -> Output {
  assembly = input.load_programs(options.programs)
  var target = input.load_picture(options.picture)
  if options.pace is some(pace) { target.timing.pace = pace }

  // The log finds its start first, so that its memory for that is free again for the frame.
  log = options.log.map(
    span => CycleLog.new(assembly.programs, target, span, options.only)
  ) catch e {
    fail BadInput { message: "--log begins after the frame's last cycle, which is {e.last_cycle}" }
  }

  Output { frame: frame.run(assembly.programs, target), assembly, explains: options.why, log }
}

// Each `with_stdout` writes out all that it was given before it returns.
fn Output.print(self, style: display.Style) {
  io.with_stdout(write => report.print(@frame, style, write))
  io.with_stdout(write => {
    if @explains { write("\n{why.explain(@frame, @assembly.listing)}") }
    if @log is some(log) {
      write("\n")
      log.print(@assembly.listing, @frame.target, write)
    }
  })
}

fn print_help(lines: [LogLine]) -> u8 {
  io.with_stdout(write => for line in lines { write("{line}\n") }) catch e {
    return report_lost_output(e)
  }

  0
}

fn report_lost_output(error: io.Error) -> u8 {
  io.report(3, "brigade: the output is incomplete: {error}")
}

fn main() -> u8 {
  // The picture alone decides between 0 and 1. The only other way to exit with 0 is by --help.
  claim every frame.run(_, _) returned outcome {
    result == 3 or result == if outcome.score.is_match() { 0 } else { 1 }
  }

  claim (result == 3) == (io.with_stdout failed _)
  claim cli.read failed _ or result == 2 or frame.run returned _

  // Nothing gets round those claims, by printing another way or by ending the program itself.
  claim Console.print never called and Console.line never called and Exit.quit never called

  // An explanation can take long, so the report has been written out before it begins.
  claim before why.explain(_, _) { report.print returned _ and io.with_stdout returned _ }

  options = cli.read<Options>("brigade", prints_help: false) catch e {
    return if e.reason == :help { print_help(e.help) } else { cli.report(e) }
  }

  output = run(options) catch e {
    return io.report(2, "brigade: {system.unquoted_line(e.message)}")
  }

  usual_style: display.Style = if Terminal.is_terminal(:output) { :color } else { :text }
  output.print(options.style else usual_style) catch e { return report_lost_output(e) }

  if output.frame.score.is_match() { 0 } else { 1 }
}
