// seamless [OPTIONS] --out RESULT FILTER [ARGUMENT...]
//
// Runs FILTER on overlapping stretches of a recording, and joins what it prints into RESULT. The
// recording's gaps and the seams and starts that never settled are listed on standard output.
import cli
import cores
import error
import io
import sockets
import system
import tasks
import ./filter { Filter, FilterFailed }
import ./input { Input }
import ./open_files
import ./pipeline { Pipeline }
import ./positions { Length, PositiveLength, position_limit }
import ./report { Report }
import ./source { ReadSize, Source }
import ./stretches { Lengths }
import ./verdicts { Rules, Tolerance }
import ./workers { WorkerCount }

// Filters a long recording in overlapping stretches. Lengths are in samples.
data Options {
  recording: cli.File?,               // lines of "POSITION VALUE" (default: standard input)
  result: cli.File,                   // where to save the filtered samples
  jobs: WorkerCount?,                 // the most filters run at once (default: one for each CPU)
  stretch: PositiveLength = 500_000,  // how much of the result each filter supplies
  // the first run-up to try, which grows for each rerun (default: 10000, or --max-run-up if less)
  run_up: PositiveLength?,
  max_run_up: PositiveLength?,  // the longest run-up to try (default: 640000, or --run-up if more)
  overlap: PositiveLength = 1000,  // how much is compared after each seam
  tolerance: Tolerance = 0,  // how far apart the two sides of a seam may be
  look_ahead: Length = 0,  // how much more to feed a filter that uses later samples
  mirror: Bool,  // let the filter settle on mirrored samples after each gap, and judge each start
  repeats: Length = 0,  // how many positions the recording may step back over, with repeated lines
  timeout: Timeout?,  // the time limit for each run of the filter (default: none)
  filter: cli.Setting,  // reads an integer on each line, and prints one for each
  arguments: cli.Rest,  // the filter's arguments
}
  where (run_up else 1) <= (max_run_up else position_limit), "--run-up is above --max-run-up",
    not mirror or (run_up else 1) <= mirror_limit,
    "with --mirror, --run-up can't be above 10000000",
    not mirror or (max_run_up else 1) <= mirror_limit,
    "with --mirror, --max-run-up can't be above 10000000",
    not mirror or look_ahead <= mirror_limit, "with --mirror, --look-ahead can't be above 10000000"

Options is cli.Cli {
  recording as "-i --in RECORDING"
  result as "-o --out RESULT"
  jobs as "-j --jobs"
  filter as "FILTER"
  arguments as "ARGUMENT"
}

type Timeout = Duration where it > 0s, "has to be above 0"

const exit_unsettled: u8 = 1
const exit_trouble: u8 = 2
const exit_filter_failed: u8 = 3

const default_run_up = 10_000
const default_max_run_up = 640_000

// The longest run-up or look-ahead with --mirror, where no end of the recording cuts them short.
const mirror_limit = 10_000_000

// Returns the first run-up and the longest. A default gives way to an option that was given.
fn Options.run_ups(self) -> (PositiveLength, PositiveLength) {
  claim result.0 <= result.1
  claim if @run_up is some(given) { result.0 == given }
  claim if @max_run_up is some(given) { result.1 == given }

  longest = @max_run_up else max(default_max_run_up, @run_up else default_run_up)
  (@run_up else min(default_run_up, longest), longest)
}

// Fails if saving the result would destroy the recording or the list. The standard streams go by
// their paths, since `io.open_stdin` doesn't find a file that's partly read or open for writing.
fn check_replaceable(result: Path, recording: Path?) {
  if io.stat(result)?.kind != :file { return }
  error.check(
    not io.is_same_file(recording else "/dev/stdin", result),
    "--out is the recording, which would be lost",
  )
  error.check(
    not io.is_same_file("/dev/stdout", result),
    "--out is where the list is printed, which would be lost",
  )
}

fn run(options: Options, read_size: ReadSize) -> Report {
  // No stretch is cut with a longer run-up than the user allows, or mirrored unless they ask.
  claim before Source.new(_, _, cut_by, _) {
    cut_by.mirror == options.mirror
      and if options.max_run_up is some(given) { cut_by.max_run_up == given }
  }

  claim before Source.new(_, _, _, repeats) { repeats == options.repeats }

  (first_run_up, max_run_up) = options.run_ups()
  lengths = Lengths {
    stretch: options.stretch,
    max_run_up,
    overlap: options.overlap,
    look_ahead: options.look_ahead,
    mirror: options.mirror,
  }

  filter = Filter {
    program: options.filter.setting(),
    arguments: options.arguments.texts(),
    timeout: options.timeout else forever,
  }

  rules = Rules { first_run_up, tolerance: options.tolerance }
  check_replaceable(options.result.path(), options.recording?.path())
  input = Input.open(options.recording?.path())
  source = Source.new(input.reader(), read_size, lengths, options.repeats)
  worker_count = open_files.jobs_that_fit(options.jobs else cores.count())
  var pipeline = Pipeline.new(source, rules, worker_count)

  // The list is printed inside the save, so that no result appears whose list was lost.
  var report = Report.new()
  io.save_with(options.result.path(), save => { report = pipeline.run(input, filter, save) })
  report
}

fn run_and_report(options: Options, read_size: ReadSize = ReadSize {}) -> u8 {
  report = run(options, read_size) catch e {
    if tasks.is_canceled() { return io.report(exit_trouble, "seamless: interrupted") }
    exit_code = if e is FilterFailed(_) { exit_filter_failed } else { exit_trouble }
    return io.report(exit_code, "seamless: {e}")
  }

  exit_code: u8 = if report.unsettled_count() > 0 { exit_unsettled } else { 0 }
  summary = report.summary(with_starts: options.mirror, with_repeats: options.repeats > 0)
  io.report(exit_code, "seamless: {system.unquoted_line(summary)}")
}

fn main() -> u8 {
  options = cli.read<Options>("seamless") catch e { return cli.report(e) }

  // A signal cancels the run, which then stops its filters and removes the unfinished result.
  (exit_code, received) =
    sockets.until_signal([:int, :term, :hup], 5s, () => run_and_report(options))
  if received is some(signal) { Signals.exit_with_signal(signal) }
  exit_code
}
