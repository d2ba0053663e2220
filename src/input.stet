// Loads the two files, or says what's wrong with one.
import cli
import io
import ./assembler { Assembly }
import ./picture { Picture }
import ./picture_parser { Parser }
import ./source { Mistake }

const read_size = 64 * 1024

pub data BadInput { message: Text }

pub fn load_programs(file: cli.File) -> Assembly { load_whole(file, assembler.assemble) }

// A picture can be large, so it's streamed if it can be. But the stream stops at its first mistake,
// and that may not be the one to report: a file that isn't UTF-8 further on is refused as that, and
// one that changed meanwhile may be good by now. So after any failure it's read again, whole.
pub fn load_picture(file: cli.File) -> Picture {
  streamed = stream_picture(file.path()) catch _ { none }
  streamed else load_whole(file, picture_parser.parse)
}

fn load_whole<T: Owned>(file: cli.File, parse: fn(Str) -> T fails Mistake) -> T {
  text = io.read_text(file.path()) catch e { fail BadInput { message: "{e.unquoted()}" } }
  parse(text) catch e {
    fail BadInput { message: "{file.text()}:{e.line}: {e.message}" }
  }
}

// Returns none for anything but a plain file, since a pipe couldn't be read a second time.
fn stream_picture(path: Path) -> Picture? {
  if io.stat(path)?.kind != :file { return none }
  file = io.open(path)
  file.fail_if_changed(() => {
    var parser = Parser.new(), buffer = List.filled(read_size, u8(0)), offset = 0, kept = 0
    loop {
      end = kept + file.read_at(offset, edit buffer[kept..])
      if end < buffer.size { return parser.finish(buffer[..end]) }
      offset += end - kept

      // A line that's cut short moves to the front, and the buffer grows if it's a long one.
      used = parser.add_lines(buffer)
      kept = end - used
      buffer.copy_items(used, 0, kept)
      buffer.grow_to(2 * kept, 0)
    }
  })
}
