// A slow and plain version of the whole program, which shares no code with it.
import random

pub type Small = Int where 1 <= it <= 6
type Tiny = Int where 0 <= it <= 2

// A recording, the options, and a filter that adds up `width` squared samples and `ahead` later
// ones.
pub type Case {
  seed: u16,
  tens_of_samples: Small,
  stretch: Small,
  run_up: Small,
  extra_run_up: Small,
  overlap: Small,
  look_ahead: Tiny,
  tolerance: Tiny,
  width: Small,
  ahead: Tiny,
}

// `feeds` has the input of each run of the filter.
pub data Expected { result: Text = "", list: Text = "", feeds: List<List<Int>> = [] }

pub fn sums(values: [Int], width: Int, ahead: Int) -> List<Int> {
  List.filled_by(
    values.size,
    i => values[max(i + 1 - width, 0)..min(i + 1 + ahead, values.size)].sum(),
  )
}

fn Case.max_run_up(self) -> Int { @run_up + 5 * (@extra_run_up - 1) }

pub fn Case.arguments(self) -> Text {
  lengths = "--stretch {@stretch} --overlap {@overlap} --look-ahead {@look_ahead}"
  run_ups = "--run-up {@run_up} --max-run-up {@max_run_up()}"
  "{lengths} {run_ups} --tolerance {@tolerance} sum {@width * @width} {@ahead}"
}

// Returns the first position and the values of each part that has no gap.
fn Case.segments(self) -> List<(Int, List<Int>)> {
  var segments = List<(Int, List<Int>)>(), position = -5
  var rng = random.new(@seed)
  for _ in 0..10 * @tens_of_samples - rng.below(10) {
    missing = if rng.below(20) == 0 { 1 + rng.below(3) } else { 0 }
    position += 1 + missing
    if segments.is_empty() or missing > 0 { segments.push((position, [])) }

    // With so few values, the two sides of a seam often agree by chance, or differ by just one.
    segments[segments.size - 1].1.push(rng.below(5) - 2)
  }

  segments
}

pub fn Case.recording(self) -> Text {
  var text = ""
  for (first, values) in @segments() {
    for offset, value in values { text.add("{first + offset} {value}\n") }
  }

  text
}

pub fn Case.expected(self) -> Expected {
  var expected = Expected {}, previous_end: Int? = none
  for (first, values) in @segments() {
    if previous_end is some(end) { expected.list.add("gap {end} {first - 1}\n") }
    previous_end = first + values.size
    @filter_segment(first, values, edit expected)
  }

  expected
}

fn Case.filter_segment(self, first: Int, values: [Int], edit expected: Expected) {
  var previous = Map<Int, Int>()
  for start in 0..values.size by @stretch {
    var run_up: Int = @run_up
    loop {
      from = max(start - run_up, 0)
      feed = values[from..min(start + @stretch + @overlap + @look_ahead, values.size)]
      expected.feeds.push(feed)
      outputs = @outputs(from, feed)
      var worst = 0
      for at in start..min(start + @overlap, values.size) {
        if start > 0 { worst = max(worst, (outputs[at] - previous[at]).abs()) }
      }

      if worst > @tolerance and run_up < min(start, @max_run_up()) {
        run_up = min(2 * run_up, @max_run_up())
        continue
      }

      if worst > @tolerance {
        expected.list.add(
          "unsettled {first + start} difference {worst} run-up {min(run_up, start)}\n"
        )
      }

      for at in start..min(start + @stretch, values.size) {
        expected.result.add("{first + at} {outputs[at]}\n")
      }

      previous = outputs
      break
    }
  }
}

// Filters values whose indexes begin at `from`, and returns the outputs by those indexes.
fn Case.outputs(self, from: Int, feed: [Int]) -> Map<Int, Int> {
  var outputs = Map<Int, Int>()
  for offset, sum in sums(feed, @width * @width, @ahead) { outputs[from + offset] = sum }

  outputs
}
