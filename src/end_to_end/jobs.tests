// --jobs sets how many filters run at once, and changes nothing about how the run ends.
import exec { Script }
import tasks
import server/scenarios { CommandResult, read_file, run_command, start_command, write_file }
import ../main { with_tool }
import ../model { Case }
import ../source { ReadSize }
import ./common { FewBytes, FewExcerpts, fed_values, print_sums }

fn slow_copy(_program: Str) -> u8 {
  values = fed_values() catch _ { return 1 }
  _ = tasks.sleep(10s)
  for value in values { Console.print("{value}") }
  0
}

test "--jobs filters run at once, and no more" with scenarios {
  (jobs, seconds) = each((1, 60), (2, 30), (4, 20), (6, 10))
  with_tool(() => {
    Exec.register("slow", Script { steps: [:read_to_end, :sleep(10s), :stdout("0\n")] })
    started = Clock.monotonic()
    ran = run_command("-o out -j {jobs} slow", input: "0 0\n2 0\n4 0\n6 0\n8 0\n10 0\n")
    expect ran.exit_code == 0 and (Clock.monotonic() - started).seconds() == seconds
  })
}

test "starts run in parallel, and their check runs count toward --jobs" with scenarios {
  (jobs, seconds) = each((1, 120), (2, 60), (3, 40), (6, 20))
  with_tool(filter: slow_copy, () => {
    started = Clock.monotonic()
    command = "-o out -j {jobs} --mirror --run-up 2 --timeout 15s slow"
    ran = run_command(command, input: "0 0\n2 0\n4 0\n6 0\n8 0\n10 0\n")
    expect ran.exit_code == 0 and (Clock.monotonic() - started).seconds() == seconds
  })
}

// Copies the samples 0 to 11, but fails on the third stretch's rerun, or as "stuck" hangs there.
// The second stretch's first run is off, so until its slow rerun ends, the third seems to need one
// too. With an argument, the third's first run is off as well, and it really does.
fn fussy_copy(program: Str) -> u8 {
  values = fed_values() catch _ { return 1 }
  (first, is_stubborn) = (values[0], Env.args().size > 0)
  if first == 6 {
    if program == "stuck" { _ = tasks.sleep(forever) }
    Log.line("overflow")
    return 7
  }

  if first == 0 or first == 2 { _ = tasks.sleep(1s) }
  offset = if first == 3 or (first == 7 and is_stubborn) { first } else { 0 }
  for value in values { Console.print("{value + offset}") }
  0
}

const fussy_lengths = "--stretch 4 --overlap 1 --run-up 1 --max-run-up 2"
const twelve_samples = List.filled_by(12, position => "{position} {position}\n").join("")

test "a rerun that fails only ends the run if it was needed, for any number of jobs"
    with scenarios {
  command = "-o out -j {each(1..=4)} {fussy_lengths} fussy"
  with_tool(filter: fussy_copy, () => {
    expect run_command(command, input: twelve_samples).exit_code == 0
    expect read_file("out") == twelve_samples

    write_file("out", "earlier")
    expect run_command("{command} stubborn", input: twelve_samples) == CommandResult {
      exit_code: 3,
      stderr: "overflow\nseamless: the filter failed on samples 6 to 11: it exited with code 7\n",
    }

    expect read_file("out") == "earlier"
  })
}

test "a rerun that hangs isn't waited for if it wasn't needed" with scenarios {
  command = "-i in -o out -j {each(1..=4)} {fussy_lengths} stuck"
  with_tool(filter: fussy_copy, () => {
    write_file("in", twelve_samples)
    expect start_command(command).wait_for_exit(5s) == 0
    expect read_file("out") == twelve_samples
  })
}

// Like `moving_sum`, but in the end fails on each of these inputs.
fn failing_sum(inputs: [List<Int>]) -> u8 {
  values = fed_values() catch _ { return 1 }
  code = print_sums(values)
  if inputs.has(values) { 7 } else { code }
}

test "whatever goes wrong, in any mix, the run ends as it does with one job" (
  case: Case,
  failing_runs: List<u8>,
  bad_line_at: u8?,
  is_list_closed: Bool,
  jobs: model.Small,
  excerpts: FewExcerpts,
  bytes_per_excerpt: FewBytes,
) with scenarios {
  feeds = case.expected().feeds
  failing = failing_runs.first_items(2).map(run => feeds[run % feeds.size])
  var lines = case.recording().lines().map(line => "{line}\n")
  if bad_line_at is some(at) { lines.insert(lines.size - at % lines.size, "x y\n") }
  with_tool(
    filter: _ => failing_sum(failing),
    read_size: ReadSize { excerpts, bytes_per_excerpt },
    () => {
      write_file("in", lines.join(""))
      endings = [1, 1 + jobs].map(count => {
        process = start_command("-i in -o out{count} -j {count} {case.arguments()}")
        if is_list_closed { process.close_output() }
        exit_code = process.wait_for_exit(1h) else panic("the run didn't end")
        ended = CommandResult { exit_code, stdout: process.stdout(), stderr: process.stderr() }
        (ended, read_file("out{count}"))
      })

      expect endings[1] == endings[0]
    },
  )
}

test "a failure that one job would meet doesn't wait for more of the recording" with scenarios {
  (jobs, sample) = (each(1, 2, 8), each(1, 3))
  with_tool(
    filter: _ => failing_sum([[sample]]),
    read_size: ReadSize { excerpts: 1, bytes_per_excerpt: 4 },
    () => {
      process = start_command("-o out -j {jobs} sum 1")
      process.type_text("1 1\n3 3\n5 5\n")
      expect process.wait_for_exit(5s) == 3
    },
  )
}
