// Judges a stretch's tries. At a seam they have to agree with the stretch before, and at a mirrored
// start with their own check runs. There's another try after one that disagrees or is flat, until
// the run-up is the longest.
import ./positions { Length, PositiveLength }
import ./stretches { Stretch }

pub type Tolerance = Int where it >= 0, "can't be negative"
pub data Rules { first_run_up: PositiveLength, tolerance: Tolerance }

// A stretch's run with one run-up. `outputs` is for its own samples and then its overlap.
// `check` is what the check run made of the first of those, and is empty if there wasn't one.
pub data Try { run_up: Length, outputs: List<Int>, check: List<Int> = [] }

pub type Decision =
  | accepted
  | unsettled(difference: i128)  // The longest run-up is still this far off.

// Either the try at `index` is the one to write, or another is needed.
pub type Verdict = write(index: Size, decision: Decision) | try_run_up(Length)

pub spec fn agree(left: [Int], right: [Int], tolerance: Int) -> Bool {
  // The harm: where two sides agree, the trace never jumps by more than the tolerance.
  claim if result and left.size > 0 { -tolerance <= right[0] - left[0] <= tolerance }

  left.size <= right.size
    and every i in 0..left.size { -tolerance <= left[i] - right[i] <= tolerance }
}

// Two or more samples are compared, and the outputs for them are all equal.
pub spec fn is_flat(outputs: [Int], compared: Int) -> Bool {
  2 <= compared <= outputs.size and every i in 0..compared { outputs[i] == outputs[0] }
}

// What the try has to agree with.
spec fn Try.other_side(self, left: [Int], stretch: Stretch) -> [Int] {
  if stretch.has_seam() { left } else if stretch.has_check() { @check } else { [] }
}

spec fn Try.agrees(self, left: [Int], stretch: Stretch, rules: Rules) -> Bool {
  agree(@other_side(left, stretch), @outputs, rules.tolerance)
}

spec fn Try.is_flat(self, left: [Int], stretch: Stretch) -> Bool {
  is_flat(@outputs, @other_side(left, stretch).size)
}

// Trying one run-up at a time leads to this one. It doubles after a try that disagrees, and goes
// straight to the longest after a flat one that agrees.
pub spec fn is_needed(
  run_up: Int,
  left: [Int],
  stretch: Stretch,
  tries: [Try],
  rules: Rules,
) -> Bool {
  decreases max(run_up, 0)

  longest = stretch.longest_run_up
  run_up == min(rules.first_run_up, longest) or any earlier in tries {
    earlier.run_up < run_up
      and is_needed(earlier.run_up, left, stretch, tries, rules)
      and if earlier.agrees(left, stretch, rules) {
        earlier.is_flat(left, stretch) and run_up == longest
      } else {
        run_up == min(2 * earlier.run_up, longest)
      }
  }
}

// This is the verdict that the rules give, on these tries.
pub spec fn Verdict.is_right(
  self,
  left: [Int],
  stretch: Stretch,
  tries: [Try],
  rules: Rules,
) -> Bool {
  longest = stretch.longest_run_up
  match self {
    :write(chosen, :accepted) => chosen < tries.size
      and tries[chosen].agrees(left, stretch, rules)
      and (tries[chosen].run_up == longest or not tries[chosen].is_flat(left, stretch))
      and is_needed(tries[chosen].run_up, left, stretch, tries, rules)
    :try_run_up(run_up) => run_up <= longest
      and (every tried in tries { tried.run_up != run_up })
      and is_needed(run_up, left, stretch, tries, rules)
    :write(chosen, :unsettled(difference)) => chosen < tries.size
      and difference > rules.tolerance
      and not tries[chosen].agrees(left, stretch, rules)
      and tries[chosen].run_up == longest
      and is_needed(longest, left, stretch, tries, rules)
  }
}

// Compares `left` with the start of `right`. Two Ints may differ by more than an Int holds.
fn largest_difference(left: [Int], right: [Int]) -> i128 {
  require left.size <= right.size
  claim result >= 0 and agree(left, right, result)
  claim result == 0
    or any i in 0..left.size { left[i] - right[i] == result or right[i] - left[i] == result }

  var largest: i128 = 0
  for i, value in left {
    difference = i128(value) - i128(right[i])
    largest = max(largest, max(difference, -difference))
  }

  largest
}

// `left` is what the stretch before this one made of their overlap, and only counts at a seam.
// The tries may be in any order, and those that aren't needed can't change the result.
pub fn judge(left: [Int], stretch: Stretch, tries: [Try], rules: Rules) -> Verdict {
  require tries.all(tried => tried.reference(left, stretch).size <= tried.outputs.size)
  claim result.is_right(left, stretch, tries, rules)

  var run_up: Length = min(rules.first_run_up, stretch.longest_run_up)
  while tries.find_where(tried => tried.run_up == run_up) is some(index) {
    invariant is_needed(run_up, left, stretch, tries, rules)

    (reference, outputs) = (tries[index].reference(left, stretch), tries[index].outputs[..])
    difference = largest_difference(reference, outputs)
    is_longest = run_up == stretch.longest_run_up
    if difference > rules.tolerance {
      if is_longest { return :write(index, :unsettled(difference)) }
      run_up = min(2 * run_up, stretch.longest_run_up)
    } else {
      // Agreeing on a constant shows nothing, since many filters print one while they warm up.
      if is_longest or not is_constant(outputs[..reference.size]) {
        return :write(index, :accepted)
      }

      run_up = stretch.longest_run_up
    }
  }

  :try_run_up(run_up)
}

fn Try.reference(self, left: [Int], stretch: Stretch) -> [Int] {
  match stretch.edge() {
    some(:seam) => left
    some(:start) => @check
    none => []
  }
}

fn is_constant(values: [Int]) -> Bool {
  values.size >= 2 and values.all(value => value == values[0])
}
