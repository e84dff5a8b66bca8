// Decides whether the two sides of a seam agree, or a start and its check run, and what to try next
// if they don't.
import ./stretches { Length, PositiveLength, Stretch }

pub type Tolerance = Int where it >= 0, "can't be negative"
pub data Rules { first_run_up: PositiveLength, tolerance: Tolerance }

// One run of the filter on a stretch. `outputs` is for its own samples and then its overlap.
// `check` is what the check run made of the first of those, and is empty if there wasn't one.
pub data Attempt { run_up: Length, outputs: List<Int>, check: List<Int> = [] }

// Returns what the attempt has to agree with. A start has no neighbor, so its check run stands in.
fn Attempt.reference(self, left: [Int]) -> [Int] {
  if @check.is_empty() { left } else { @check }
}

pub type Verdict =
  | accept(attempt: Size)
  | try_run_up(Length)
  | flag(difference: i128)  // The last attempt is still this far off.

pub spec fn agree(left: [Int], right: [Int], tolerance: Int) -> Bool {
  left.size <= right.size
    and every i in 0..left.size { -tolerance <= left[i] - right[i] <= tolerance }
}

pub spec fn Attempt.is_settled(self, left: [Int], tolerance: Int) -> Bool {
  if @check.is_empty() {
    agree(left, @outputs, tolerance)
  } else {
    agree(@check, @outputs, tolerance)
  }
}

// Two or more samples are compared, and the outputs for them are all equal.
pub spec fn is_flat(outputs: [Int], compared: Int) -> Bool {
  2 <= compared <= outputs.size and every i in 0..compared { outputs[i] == outputs[0] }
}

// Compares `left` with the start of `right`. Two Ints may differ by more than an Int holds.
fn largest_difference(left: [Int], right: [Int]) -> i128 {
  require left.size <= right.size
  claim result >= 0 and agree(left, right, result)
  claim result == 0
    or any i in 0..left.size { left[i] - right[i] == result or right[i] - left[i] == result }

  var largest: i128 = 0
  for i, value in left {
    difference = i128(value) - i128(right[i])
    largest = max(largest, max(difference, -difference))
  }

  largest
}

// `left` is what the stretch before this one made of their overlap, and is empty if there's no
// seam. The first attempt that agrees is the one accepted, so that extra attempts can't change the
// result.
pub fn judge(left: [Int], stretch: Stretch, attempts: [Attempt], rules: Rules) -> Verdict {
  require attempts.all(attempt => attempt.reference(left).size <= attempt.outputs.size)
  claim match result {
    :accept(chosen) => chosen < attempts.size
      and attempts[chosen].is_settled(left, rules.tolerance)
      and every attempt in attempts[..chosen] { not attempt.is_settled(left, rules.tolerance) }
    :try_run_up(run_up) => run_up <= stretch.longest_run_up
      and if attempts.last() is some(last) { run_up > last.run_up }
    :flag(difference) => difference > rules.tolerance
      and attempts.last() is some(last)
      and last.run_up >= stretch.longest_run_up
  }

  claim (result is :accept(_))
    == any attempt in attempts { attempt.is_settled(left, rules.tolerance) }

  for index, attempt in attempts {
    difference = largest_difference(attempt.reference(left), attempt.outputs)
    if difference <= rules.tolerance { return :accept(index) }
  }

  longest = stretch.longest_run_up
  last = attempts.last() else return :try_run_up(min(rules.first_run_up, longest))
  if last.run_up >= longest {
    return :flag(largest_difference(last.reference(left), last.outputs))
  }

  :try_run_up(min(max(2 * last.run_up, 1), longest))
}
