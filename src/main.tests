// These tests run the real main on a simulated machine.
import exec { Script }
import tasks
import unix
import server/scenarios {
  CommandResult, check_all_or_nothing, read_file, run_command, start_command, write_file,
}
import ./model { Case }
import ./end_to_end/common {
  FewBytes, FewExcerpts, fed_values, moving_sum, print_sums, sample_recording, sums_of_three,
}

// Runs `scene` on a machine that has `sample_recording` in the file "in". Every other program there
// is `filter`. With a `read_size`, the command reads its recording that much at a time.
pub fn with_tool(
  filter: concurrent fn(Str) -> u8 = moving_sum,
  read_size: ReadSize? = none,
  scene: fn(),
) {
  files: List<(Str, [u8])> = [("in", sample_recording)]
  if read_size is some(size) {
    scenarios.run(
      () => main_reading(size),
      autostart: false,
      files: files,
      other_programs: filter,
      scene,
    )
  } else {
    scenarios.run(main, autostart: false, files: files, other_programs: filter, scene)
  }
}

fn main_reading(read_size: ReadSize) -> u8 {
  run_and_report(cli.read<Options>("seamless") catch e { return cli.report(e) }, read_size)
}

test "--jobs filters run at once, and no more" with scenarios {
  (jobs, seconds) = each((1, 60), (2, 30), (4, 20), (6, 10))
  with_tool(() => {
    Exec.register("slow", Script { steps: [:read_to_end, :sleep(10s), :stdout("0\n")] })
    started = Clock.monotonic()
    ran = run_command("-o out -j {jobs} slow", input: "0 0\n2 0\n4 0\n6 0\n8 0\n10 0\n")
    expect ran.exit_code == 0 and (Clock.monotonic() - started).seconds() == seconds
  })
}

test "starts run in parallel, and their check runs count toward --jobs" with scenarios {
  (jobs, seconds) = each((1, 120), (2, 60), (3, 40), (6, 20))
  with_tool(filter: slow_copy, () => {
    started = Clock.monotonic()
    command = "-o out -j {jobs} --mirror --run-up 2 --timeout 15s slow"
    ran = run_command(command, input: "0 0\n2 0\n4 0\n6 0\n8 0\n10 0\n")
    expect ran.exit_code == 0 and (Clock.monotonic() - started).seconds() == seconds
  })
}

fn slow_copy(_program: Str) -> u8 {
  values = fed_values() catch _ { return 1 }
  _ = tasks.sleep(10s)
  for value in values { Console.print("{value}") }
  0
}

fn printing(output: Str, code: Int = 0) -> Script {
  Script { code, steps: [:read_to_end, :stdout(output)] }
}

test "a filter's last line needs no line feed" with scenarios {
  with_tool(() => {
    Exec.register("terse", printing("10\n20"))
    expect run_command("-o out terse", input: "4 1\n5 2\n").exit_code == 0
    expect read_file("out") == "4 10\n5 20\n"
  })
}

test "a filter that fails leaves the earlier result alone" with scenarios {
  (script, reason) = each(
    (printing("1\n2\n", code: 7), "it exited with code 7"),
    (printing("1\n"), "it was fed 2 and printed 1"),
    (printing("1\n2\n3\n"), "it was fed 2 and printed 3"),
    (printing("1\n2.5\n"), "line 2 of its output isn't an integer of 64 bits"),
    (printing("1\n".repeat(999)), "it printed far more than an integer for each sample"),
    (Script { steps: [:read_to_end, :sleep(1h)] }, "it timed out"),
  )
  with_tool(() => {
    Exec.register("broken", script)
    write_file("out", "earlier")
    expect run_command("-o out --timeout 5s broken", input: "4 1\n5 2\n") == CommandResult {
      exit_code: 3,
      stderr: "seamless: the filter failed on samples 4 to 5: {reason}\n",
    }

    expect read_file("out") == "earlier"
  })
}

// Copies the samples 0 to 11, but fails on the third stretch's rerun, or as "stuck" hangs there.
// The second stretch's first run is off, so until its slow rerun ends, the third seems to need one
// too. With an argument, the third's first run is off as well, and it really does.
fn fussy_copy(program: Str) -> u8 {
  values = fed_values() catch _ { return 1 }
  (first, is_stubborn) = (values[0], Env.args().size > 0)
  if first == 6 {
    if program == "stuck" { _ = tasks.sleep(forever) }
    Log.line("overflow")
    return 7
  }

  if first == 0 or first == 2 { _ = tasks.sleep(1s) }
  offset = if first == 3 or (first == 7 and is_stubborn) { first } else { 0 }
  for value in values { Console.print("{value + offset}") }
  0
}

const fussy_lengths = "--stretch 4 --overlap 1 --run-up 1 --max-run-up 2"
const twelve_samples = List.filled_by(12, position => "{position} {position}\n").join("")

test "a rerun that fails only ends the run if it was needed, for any number of jobs"
    with scenarios {
  command = "-o out -j {each(1..=4)} {fussy_lengths} fussy"
  with_tool(filter: fussy_copy, () => {
    expect run_command(command, input: twelve_samples).exit_code == 0
    expect read_file("out") == twelve_samples

    write_file("out", "earlier")
    expect run_command("{command} stubborn", input: twelve_samples) == CommandResult {
      exit_code: 3,
      stderr: "overflow\nseamless: the filter failed on samples 6 to 11: it exited with code 7\n",
    }

    expect read_file("out") == "earlier"
  })
}

test "a rerun that hangs isn't waited for if it wasn't needed" with scenarios {
  command = "-i in -o out -j {each(1..=4)} {fussy_lengths} stuck"
  with_tool(filter: fussy_copy, () => {
    write_file("in", twelve_samples)
    expect start_command(command).wait_for_exit(5s) == 0
    expect read_file("out") == twelve_samples
  })
}

// Like `moving_sum`, but in the end fails on each of these inputs.
fn failing_sum(inputs: [List<Int>]) -> u8 {
  values = fed_values() catch _ { return 1 }
  code = print_sums(values)
  if inputs.has(values) { 7 } else { code }
}

test "whatever goes wrong, in any mix, the run ends as it does with one job" (
  case: Case,
  failing_runs: List<u8>,
  bad_line_at: u8?,
  is_list_closed: Bool,
  jobs: model.Small,
  excerpts: FewExcerpts,
  bytes_per_excerpt: FewBytes,
) with scenarios {
  feeds = case.expected().feeds
  failing = failing_runs.first_items(2).map(run => feeds[run % feeds.size])
  var lines = case.recording().lines().map(line => "{line}\n")
  if bad_line_at is some(at) { lines.insert(lines.size - at % lines.size, "x y\n") }
  with_tool(
    filter: _ => failing_sum(failing),
    read_size: ReadSize { excerpts, bytes_per_excerpt },
    () => {
      write_file("in", lines.join(""))
      endings = [1, 1 + jobs].map(count => {
        process = start_command("-i in -o out{count} -j {count} {case.arguments()}")
        if is_list_closed { process.close_output() }
        exit_code = process.wait_for_exit(1h) else panic("the run didn't end")
        ended = CommandResult { exit_code, stdout: process.stdout(), stderr: process.stderr() }
        (ended, read_file("out{count}"))
      })

      expect endings[1] == endings[0]
    },
  )
}

test "a failure that one job would meet doesn't wait for more of the recording" with scenarios {
  (jobs, sample) = (each(1, 2, 8), each(1, 3))
  with_tool(
    filter: _ => failing_sum([[sample]]),
    read_size: ReadSize { excerpts: 1, bytes_per_excerpt: 4 },
    () => {
      process = start_command("-o out -j {jobs} sum 1")
      process.type_text("1 1\n3 3\n5 5\n")
      expect process.wait_for_exit(5s) == 3
    },
  )
}

// Like `moving_sum`, but fails or hangs if it's fed just `count` samples of 7.
fn balking_sum(count: Int, hangs: Bool) -> u8 {
  values = fed_values() catch _ { return 1 }
  if values != List.filled(count, 7) { return print_sums(values) }
  if hangs { _ = tasks.sleep(forever) }
  9
}

test "both runs of each try of a start are needed, up to the one that's written" with scenarios {
  // The tries have run-ups of 3, 6 and 11, and their check runs 1, 3 and 5.
  (run_up, hangs) = (each(1, 3, 5, 6, 11), each(false, true))
  command = "-o out -j {each(1, 4)} --mirror --run-up 3 --max-run-up 11 --timeout 5s"
  reason = if hangs { "it timed out" } else { "it exited with code 9" }
  with_tool(filter: _ => balking_sum(run_up + 1, hangs), () => {
    write_file("out", "earlier")
    ran = run_command("{command} sum 6", input: "1 1\n3 7\n")
    expect ran.exit_code == 3 and read_file("out") == "earlier"
    expect ran.stderr
      == "seamless: the filter failed on samples 3 to 3 and {run_up} mirrored: {reason}\n"

    // This one settles at the second try.
    shorter = run_command("{command} sum 4", input: "1 1\n3 7\n")
    expect shorter.exit_code == if run_up is 5 | 11 { 0 } else { 3 }
  })
}

test "the result never replaces the recording" with scenarios {
  with_tool(() => {
    expect run_command("-i in -o ./in sum 2") == CommandResult {
      exit_code: 2,
      stderr: "seamless: --out is the recording, which would be lost\n",
    }

    expect read_file("in") == sample_recording
  })
}

test "a signal at any moment leaves the earlier result or the whole new one" with scenarios {
  delay = 250ms * each(0..12)
  (signal, signal_number): (unix.SignalKind, Int) = each((:hup, 1), (:int, 2), (:term, 15))
  with_tool(() => {
    write_file("out", "earlier")
    process = start_command("-i in -o out -j 2 --stretch 2 --run-up 1 sum 3")
    _ = tasks.sleep(delay)
    process.signal(signal)
    exit_code = process.wait_for_exit(3s)
    if read_file("out") == "earlier" {
      expect exit_code == 128 + signal_number
    } else {
      expect read_file("out") == sums_of_three and process.stdout() == "gap 7 8\n"
    }
  })
}

test "no result is saved if its list can't be printed" with scenarios {
  with_tool(() => {
    process = start_command("-i in -o out sum 3")
    process.close_output()
    expect process.wait_for_exit(1m) == 2 and read_file("out") is none
  })
}

test "a kill, a power loss or a failing disk leaves no partial result" with scenarios {
  with_tool(() => {
    write_file("out", "earlier")
    check_all_or_nothing("-i in -o out -j 2 --stretch 3 sum 3")
  })
}
