// A slow and plain version of the whole program, which shares no code with it.
import random

pub type Small = Int where 1 <= it <= 6
type Tiny = Int where 0 <= it <= 2

// A recording, the options, and a filter that adds up `width` squared samples and `ahead` later
// ones.
pub type Case {
  seed: u16,
  tens_of_samples: Small,
  stretch: Small,
  run_up: Small,
  extra_run_up: Small,
  overlap: Small,
  look_ahead: Tiny,
  tolerance: Tiny,
  width: Small,
  ahead: Tiny,
  pub mirror: Bool,
}

// `feeds` has the input of each run of the filter.
pub data Expected { result: Text = "", list: Text = "", feeds: List<List<Int>> = [] }

pub fn sums(values: [Int], width: Int, ahead: Int) -> List<Int> {
  List.filled_by(
    values.size,
    i => values[max(i + 1 - width, 0)..min(i + 1 + ahead, values.size)].sum(),
  )
}

fn Case.max_run_up(self) -> Int { @run_up + 5 * (@extra_run_up - 1) }

// With mirroring, it matters whether the look-ahead is longer than the longest run-up.
fn Case.look_ahead_length(self) -> Int {
  if @mirror { [0, 1, 12][@look_ahead] } else { @look_ahead }
}

pub fn Case.arguments(self) -> Text {
  lengths = "--stretch {@stretch} --overlap {@overlap} --look-ahead {@look_ahead_length()}"
  run_ups = "--run-up {@run_up} --max-run-up {@max_run_up()}"
  flag = if @mirror { "--mirror " } else { "" }
  "{flag}{lengths} {run_ups} --tolerance {@tolerance} sum {@width * @width} {@ahead}"
}

// Returns the first position and the values of each part.
fn Case.parts(self) -> List<(Int, List<Int>)> {
  var parts = List<(Int, List<Int>)>(), position = -5
  var rng = random.new(@seed)
  for _ in 0..10 * @tens_of_samples - rng.below(10) {
    missing = if rng.below(20) == 0 { 1 + rng.below(3) } else { 0 }
    position += 1 + missing
    if parts.is_empty() or missing > 0 { parts.push((position, [])) }

    // With so few values, the two sides of a seam often agree by chance, or differ by just one.
    parts[parts.size - 1].1.push(rng.below(5) - 2)
  }

  parts
}

pub fn Case.recording(self) -> Text {
  var text = ""
  for (first, values) in @parts() {
    for offset, value in values { text.add("{first + offset} {value}\n") }
  }

  text
}

// What becomes of a line with `--repeats`.
pub type Fate = kept | skipped | too_far_back | never_recorded

pub fn fate(earlier: [Int], position: Int, repeats: Int) -> Fate {
  highest = earlier.max() else return :kept
  if position > highest { return :kept }
  if position <= highest - repeats { return :too_far_back }
  if earlier.has(position) { :skipped } else { :never_recorded }
}

// Returns the recording with repeats in it, and how many. Their value is one that no sample has.
pub fn Case.repeating(self, repeats: Int) -> (Text, Int) {
  var text = "", count = 0, earlier = List<Int>()
  var rng = random.new(@seed)
  for (first, values) in @parts() {
    for offset, value in values {
      text.add("{first + offset} {value}\n")
      earlier.push(first + offset)
      for _ in 0..[0, 0, 0, 1, 9][rng.below(5)] {
        position = first + offset - rng.below(20)
        if fate(earlier, position, repeats) is not :skipped { continue }
        text.add("{position} 9\n")
        count += 1
      }
    }
  }

  (text, count)
}

pub fn Case.expected(self) -> Expected {
  var expected = Expected {}, previous_end: Int? = none
  for (first, values) in @parts() {
    if previous_end is some(end) { expected.list.add("gap {end} {first - 1}\n") }
    previous_end = first + values.size
    @filter_part(first, values, edit expected)
  }

  expected
}

fn Case.filter_part(self, first: Int, values: [Int], edit expected: Expected) {
  var previous = Map<Int, Int>()
  for start in 0..values.size by @stretch {
    longest = if @mirror { @max_run_up() } else { min(start, @max_run_up()) }
    var run_up: Int = min(@run_up, longest)
    loop {
      outputs = @run(values, start - run_up, start + @stretch + @overlap, edit expected)
      if start == 0 and @mirror {
        previous = @run(values, -(run_up / 2), @overlap, edit expected)
      }

      var worst = 0, compared = List<Int>()
      for at in start..min(start + @overlap, values.size) {
        if start > 0 or @mirror {
          worst = max(worst, (outputs[at] - previous[at]).abs())
          compared.push(outputs[at])
        }
      }

      is_flat = compared.size >= 2 and compared.min() == compared.max()
      if (worst > @tolerance or is_flat) and run_up < longest {
        run_up = if worst > @tolerance { min(2 * run_up, longest) } else { longest }
        continue
      }

      if worst > @tolerance {
        word = if start == 0 { "unsettled-start" } else { "unsettled" }
        expected.list.add("{word} {first + start} difference {worst} run-up {run_up}\n")
      }

      for at in start..min(start + @stretch, values.size) {
        expected.result.add("{first + at} {outputs[at]}\n")
      }

      previous = outputs
      break
    }
  }
}

// Returns the sample at `index`, which is reflected in one end or the other until it's inside.
fn mirrored(values: [Int], index: Int) -> Int {
  last = values.size - 1
  if last == 0 { return values[0] }
  if index < 0 { return mirrored(values, -index) }
  if index > last { mirrored(values, last - (index - last)) } else { values[index] }
}

// Filters the indexes `from..to` and the look-ahead, and returns the outputs by their indexes.
fn Case.run(self, values: [Int], from: Int, to: Int, edit expected: Expected) -> Map<Int, Int> {
  var feed = List<Int>()
  for index in from..min(to, values.size) + @look_ahead_length() {
    if @mirror {
      feed.push(mirrored(values, index))
    } else if index < values.size {
      feed.push(values[index])
    }
  }

  expected.feeds.push(feed)
  var outputs = Map<Int, Int>()
  for offset, sum in sums(feed, @width * @width, @ahead) { outputs[from + offset] = sum }

  outputs
}
