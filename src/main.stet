// seamless [--in RECORDING] --out RESULT
//
// Checks a recording, and copies its samples to RESULT.
import cli
import io
import streams
import ./recording

// Filters a long recording in overlapping stretches.
data Options {
  recording: cli.File?,  // lines of "POSITION VALUE" (default: standard input)
  result: cli.File,      // where to save the filtered samples
}

Options is cli.Cli {
  recording as "-i --in RECORDING", result as "-o --out RESULT"
}

// Keeps a file that isn't text from being read into memory whole.
const max_line_bytes = 1 << 20

fn run(options: Options) {
  var input = io.reader_or_stdin(options.recording?.path())
  var lines = streams.LineReader.new_batching(max_line_bytes), parser = recording.Parser.new()
  io.save_with(options.result.path(), add => {
    while lines.next(() => input.next()) {
      for block in parser.parse(lines.line_with_ending()) { add(block.lines()) }
    }
  })
}

fn main() -> u8 {
  options = cli.read<Options>("seamless") catch e { return cli.report(e) }
  run(options) catch e { return io.report(2, "seamless: {e}") }
  0
}
