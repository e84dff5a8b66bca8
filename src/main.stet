// seamless [OPTIONS] --out RESULT FILTER [ARGUMENT...]
//
// Runs FILTER on overlapping stretches of a recording, and joins what it prints into RESULT.
import cli
import io
import ./filter { Filter, FilterFailed }
import ./pipeline
import ./source { Source }
import ./stretches { Length, Lengths, PositiveLength }

// Filters a long recording in overlapping stretches. Lengths are in samples.
data Options {
  recording: cli.File?,  // lines of "POSITION VALUE" (default: standard input)
  result: cli.File,  // where to save the filtered samples
  stretch: PositiveLength = 500_000,  // how much of the result each filter supplies
  max_run_up: PositiveLength = 640_000,  // the longest run-up to try
  overlap: PositiveLength = 1000,  // how much is compared after each seam
  look_ahead: Length = 0,  // how much more to feed a filter that uses later samples
  timeout: Timeout?,  // the time limit for each run of the filter (default: none)
  filter: cli.Setting,  // reads an integer on each line, and prints one for each
  arguments: cli.Rest,  // the filter's arguments
}

Options is cli.Cli {
  recording as "-i --in RECORDING"
  result as "-o --out RESULT"
  filter as "FILTER"
  arguments as "ARGUMENT"
}

type Timeout = Duration where it > 0s, "has to be above 0"

const exit_trouble: u8 = 2
const exit_filter_failed: u8 = 3

fn run(options: Options) {
  lengths = Lengths {
    stretch: options.stretch,
    max_run_up: options.max_run_up,
    overlap: options.overlap,
    look_ahead: options.look_ahead,
  }

  filter = Filter {
    program: options.filter.setting(),
    arguments: options.arguments.texts(),
    timeout: options.timeout else forever,
  }

  io.save_with(options.result.path(), save => {
    pipeline.run(Source.new(io.reader_or_stdin(options.recording?.path()), lengths), filter, save)
  })
}

fn main() -> u8 {
  options = cli.read<Options>("seamless") catch e { return cli.report(e) }
  run(options) catch e {
    return io.report(
      if e is FilterFailed(_) { exit_filter_failed } else { exit_trouble },
      "seamless: {e}",
    )
  }

  0
}
