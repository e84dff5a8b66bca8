// Runs the user's filter: a program that reads an integer on each line, and prints one for each.
import cores
import exec
import system
import ./stretches { Feed }

pub data Filter { program: Setting, arguments: List<Text>, timeout: Duration }

pub type Fault =
  | did_not_run(Text)
  | exited(code: Int)
  | killed(signal: Int)
  | timed_out
  | left_process
  | too_much_output
  | not_an_integer(line_number: Int)
  | wrong_count(printed: Int)

pub data FilterFailed { feed: Feed, fault: Fault }

FilterFailed is Shown {
  fn text(self) -> LogLine {
    reason: LogLine = match @fault {
      :did_not_run(cause) => system.unquoted_line(cause)
      :exited(code) => "it exited with code {code}"
      :killed(signal) => "it was killed by signal {signal}"
      :timed_out => "it timed out"
      :left_process => "it left a process running"
      :too_much_output => "it printed far more than an integer for each sample"
      :not_an_integer(line_number) => "line {line_number} of its output isn't an integer of 64 bits"
      :wrong_count(printed) => "it was fed {@feed.size()} and printed {printed}"
    }

    (recorded, count) = (@feed.recorded, @feed.mirrored_count())
    mirrored: LogLine = if count > 0 { " and {count} mirrored" } else { "" }
    "the filter failed on samples {recorded.start} to {recorded.end - 1}{mirrored}: {reason}"
  }
}

// An integer takes at most 20 bytes. This leaves room for padding, and stops a runaway filter.
const max_bytes_per_sample = 256

// A filter's helpers often end just after it does. One that takes longer has been left running.
const helper_grace = 5s

// Pipes `values`, the samples for `feed`, through a new process, and returns what it made of them.
pub fn Filter.run(self, feed: Feed, values: [Int]) -> List<Int> {
  claim if succeeds { result.size == values.size }

  // The process is fed these values in order, and the result is what it printed, line by line.
  claim before Filter.pipe(_, input, _) { input == lines_for(values) }
  claim if succeeds {
    any Filter.pipe returned output { has_one_on_each_line(output, result) }
  }

  // Text is converted on other threads, so that this one can keep every filter's pipes moving.
  {
    input = cores.compute(() => encode(values)) else fail NoAnswer {}
    output = @pipe(input, values.size * max_bytes_per_sample)
    cores.compute(() => decode(output, values.size)) else fail NoAnswer {}
  } catch Fault(fault) {
    fail FilterFailed { feed, fault }
  }
}

fn Filter.pipe(self, input: [u8], max_output_bytes: Int) -> List<u8> {
  // A filter is often a script, and a tree also ends the processes that the script started.
  options = exec.Start { error: :inherit, group: :tree(helper_grace) }
  command = exec.any_program(@program, @arguments)
  ran = exec.run(command, options, @timeout, max_output_bytes, input) catch e {
    fail match e.result.status {
      :timed_out => Fault.timed_out
      :too_large => Fault.too_much_output
      :exited(0) => Fault.left_process
      else => Fault.did_not_run("{e}")
    }
  }

  match ran.status {
    :exited(0) => ran.unchecked_output
    :exited(code) => fail Fault.exited(code)
    :killed(signal) => fail Fault.killed(signal)
    else => panic("a run that didn't fail has exited or was killed")
  }
}

spec fn lines_for(values: [Int]) -> [u8] {
  values.flat_map(value => signed_decimal(value) + ['\n'])
}

fn encode(values: [Int]) -> List<u8> {
  claim result == lines_for(values)

  var lines = List<u8>()
  for value in values {
    lines.extend_number(value, 10)
    lines.push('\n')
  }

  lines
}

spec fn has_one_on_each_line(output: [u8], values: [Int]) -> Bool {
  output.line_list().size == values.size
    and every i, line in output.line_list() { parsed_int(line.trim()) == values[i] }
}

fn decode(output: [u8], expected_count: Int) -> List<Int> {
  claim if succeeds {
    result.size == expected_count and has_one_on_each_line(output, result)
  }

  var values = List<Int>()
  for line in output.lines() {
    values.push(line.trim().to_int() else fail Fault.not_an_integer(values.size + 1))
  }

  if values.size != expected_count { fail Fault.wrong_count(values.size) }
  values
}

test "samples pass through text unchanged" (values: List<Int>) {
  expect decode(encode(values), values.size) == values
}

expect decode("  1\r\n+2", 2) == [1, 2]
expect decode("1\n\n2\n", 2) fails :not_an_integer(2)
