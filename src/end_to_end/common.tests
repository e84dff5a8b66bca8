// The filters, recordings, messages and sizes that tests of several subjects use.
import io
import tasks
import server/scenarios { CommandResult }
import ../model

// Stands in for the filter "sum N [AHEAD]", which adds up the latest N samples and the next AHEAD.
pub fn moving_sum(_program: Str) -> u8 {
  print_sums(fed_values() catch _ { return 1 })
}

pub fn fed_values() -> List<Int> {
  io.read_stdin().lines().map(line => line.to_int() else panic("a filter is fed integers"))
}

pub fn print_sums(values: [Int]) -> u8 {
  numbers = Env.args().map(word => word.to_int() else panic("sum takes numbers"))
  _ = tasks.sleep(100ms * values.sum().floor_mod(7))  // This makes runs end out of order.
  for sum in model.sums(values, numbers[0], numbers.get(1) else 0) { Console.print("{sum}") }
  0
}

pub type Misbehavior = hang | exit_with_error | print_nothing

// Like `moving_sum`, but misbehaves on any input that isn't one of the `needed`.
pub fn picky_sum(needed: [List<Int>], misbehavior: Misbehavior) -> u8 {
  values = fed_values() catch _ { return 1 }
  if needed.has(values) { return print_sums(values) }
  if misbehavior is :hang { _ = tasks.sleep(forever) }
  if misbehavior is :exit_with_error { 7 } else { 0 }
}

pub const sample_recording = "1 1\n2 2\n3 3\n4 4\n5 5\n6 6\n9 10\n10 20\n"
pub const sums_of_three = "1 1\n2 3\n3 6\n4 9\n5 12\n6 15\n9 10\n10 30\n"

pub const out_of_order = "the position isn't after the one before it"
pub const not_a_repeat = "the position isn't after the one before it, and no earlier line has it"
pub const not_a_sample = "expected a position and a value, both integers of 64 bits"
pub const too_long = "the line is far too long to be a sample"
pub const cut_short = "it has no line feed, so it may be cut short"

pub fn refused_at(line_number: Int, problem: Str) -> CommandResult {
  CommandResult {
    exit_code: 2,
    stderr: "seamless: line {line_number} of the recording: {problem}\n",
  }
}

// The model's lines have up to 7 bytes, so an excerpt has from one line to a few.
pub type FewBytes = Int where 7 <= it <= 24
pub type FewExcerpts = Int where 1 <= it <= 3
