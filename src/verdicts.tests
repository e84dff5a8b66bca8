import ./positions { Span }
import ./stretches { Cutter, Edge, Lengths }

const rules = Rules { first_run_up: 2, tolerance: 1 }

// Returns a stretch that has this edge, and whose longest run-up is 7.
fn stretch_with(edge: Edge) -> Stretch {
  mirror = edge is :start
  var cutter = Cutter.new(Lengths { stretch: 10, max_run_up: 7, overlap: 2, look_ahead: 0, mirror })
  cutter.add(Span { start: 0, end: 99 })
  if edge is :seam { _ = cutter.next() }
  cutter.next() else panic("there are 99 samples")
}

fn judge_one(left: [Int], outputs: [Int]) -> Verdict {
  judge(left, stretch_with(:seam), [Try { run_up: 7, outputs }], Rules { ..rules, first_run_up: 7 })
}

test "a difference of just the tolerance is accepted, and one more is flagged" {
  expect judge_one([5, 5], [6, 4, 99]) == :write(0, :accepted)
  expect judge_one([5, 5], each([7, 5, 5], [5, 3, 5])) == :write(0, :unsettled(2))
}

test "the largest and the smallest value don't wrap around and agree" {
  expect judge_one([Int.max_value()], [Int.min_value()])
    == :write(0, :unsettled(18_446_744_073_709_551_615))
}

test "the run-up doubles until it's the longest, and only then is the seam flagged" {
  var tries = List<Try>()
  while judge([0], stretch_with(:seam), tries, rules) is :try_run_up(run_up) {
    tries.push(Try { run_up, outputs: [20 - run_up] })
  }

  expect tries.map(tried => tried.run_up) == [2, 4, 7]
  expect judge([0], stretch_with(:seam), tries, rules) == :write(2, :unsettled(13))
}

test "only a flat try that agrees leads straight to the longest run-up" {
  (left, outputs, verdict): (List<Int>, List<Int>, Verdict) = each(
    ([5, 5], [5, 5, 9], :try_run_up(7)),
    ([4, 6], [5, 5, 9], :try_run_up(7)),
    ([5, 5], [5, 6, 6], :write(0, :accepted)),
    ([5], [5, 5, 5], :write(0, :accepted)),
    ([5, 5], [7, 7, 7], :try_run_up(4)),
  )
  expect judge(left, stretch_with(:seam), [Try { run_up: 2, outputs }], rules) == verdict
  expect judge([], stretch_with(:start), [Try { run_up: 2, outputs, check: left }], rules)
    == verdict
}

test "a seam is compared with its neighbor, and a start with its check run" {
  tries = [Try { run_up: 7, outputs: [5, 6], check: [5, 9] }]
  only_longest = Rules { ..rules, first_run_up: 7 }
  expect judge([5, 8], stretch_with(:seam), tries, only_longest) == :write(0, :unsettled(2))
  expect judge([5, 8], stretch_with(:start), tries, only_longest) == :write(0, :unsettled(3))
}

test "a try that isn't needed is passed over, even if it agrees" {
  tries =
    [(2, [5, 5]), (7, [9, 9]), (4, [5, 6])].map(((run_up, outputs)) => Try { run_up, outputs })
  expect judge([5, 5], stretch_with(:seam), tries, rules) == :write(1, :unsettled(4))
  expect judge([5, 7], stretch_with(:seam), tries, rules) == :write(2, :accepted)
}
