import ./positions { Span }
import ./stretches { Cutter, Lengths }

// Returns a stitcher with `count` stretches of `size` samples. A run-up may be from 1 to `size`.
fn with_stretches(count: Int, size: Int, overlap: Int = 1) -> Stitcher {
  var cutter = Cutter.new(Lengths { stretch: size, max_run_up: size, overlap, look_ahead: 0 })
  var stitcher = Stitcher.new(Rules { first_run_up: 1, tolerance: 0 })
  cutter.add(Span { start: 0, end: count * size })
  cutter.end_recording()
  while cutter.next() is some(stretch) { stitcher.add(stretch) }
  stitcher
}

fn Stitcher.expect_job(edit self, start: Int, run_up: Int) -> Job {
  job = @start_job() else panic("there's no job")
  expect (job.stretch.own.start, job.run_up) == (start, run_up)
  job
}

// Finishes a job as a filter would that prints only `value`.
fn Stitcher.answer(edit self, job: Job, value: Int) {
  @finish_job(job, List.filled(job.feed().size(), value), [])
}

fn Stitcher.pieces(edit self) -> List<(Int, Judgment?)> {
  var found = List<(Int, Judgment?)>()
  while @next_piece() is some(piece) { found.push((piece.block.values[0], piece.judgment)) }
  found
}

fn accepted(run_up: Length) -> Judgment { Judgment { edge: :seam, run_up, decision: :accepted } }

test "a rerun that changes a stretch reopens the seam after it" {
  var stitcher = with_stretches(3, size: 2)
  jobs = [stitcher.expect_job(0, 0), stitcher.expect_job(2, 1), stitcher.expect_job(4, 1)]
  stitcher.answer(jobs[2], 8)
  stitcher.answer(jobs[1], 8)
  expect stitcher.start_job() is none and stitcher.pieces() == []

  stitcher.answer(jobs[0], 5)
  stitcher.answer(stitcher.expect_job(2, 2), 5)
  expect stitcher.pieces() == [(5, none), (5, accepted(2))]

  stitcher.answer(stitcher.expect_job(4, 2), 6)
  expect stitcher.pieces() == [(6, Judgment { edge: :seam, run_up: 2, decision: :unsettled(1) })]
}

test "reruns don't take turns, and one that wasn't needed changes nothing" {
  var stitcher = with_stretches(3, size: 2)
  for (start, run_up, value) in [(0, 0, 5), (2, 1, 8)] {
    stitcher.answer(stitcher.expect_job(start, run_up), value)
  }

  needed = stitcher.expect_job(2, 2)
  stitcher.answer(stitcher.expect_job(4, 1), 5)
  wasted = stitcher.expect_job(4, 2)

  wasted_ends_first = each(true, false)
  if wasted_ends_first { stitcher.answer(wasted, 9) }
  stitcher.answer(needed, 5)
  expect stitcher.pieces() == [(5, none), (5, accepted(2)), (5, accepted(1))]
  if not wasted_ends_first { stitcher.answer(wasted, 9) }
  expect stitcher.stretch_count() == 0 and stitcher.start_job() is none
}

test "a guess that fails isn't retried, and only counts once it's known to be needed" {
  var stitcher = with_stretches(3, size: 2)
  jobs = [stitcher.expect_job(0, 0), stitcher.expect_job(2, 1), stitcher.expect_job(4, 1)]
  is_needed = each(true, false)
  stitcher.answer(jobs[0], 5)
  stitcher.answer(jobs[1], 8)
  stitcher.answer(jobs[2], if is_needed { 6 } else { 5 })
  expect stitcher.pieces() == [(5, none)]

  rerun = stitcher.expect_job(2, 2)
  guess = stitcher.expect_job(4, 2)
  expect guess.is_guess and not rerun.is_guess and not jobs.any(job => job.is_guess)

  failure = FilterFailed { feed: guess.feed(), fault: :timed_out }
  stitcher.fail_job(guess, failure)
  expect stitcher.blocking_failure() is none and stitcher.start_job() is none

  stitcher.answer(rerun, 5)
  expect stitcher.next_piece()?.judgment == accepted(2) and stitcher.start_job() is none
  if is_needed {
    expect stitcher.blocking_failure() == failure and stitcher.pieces() == []
  } else {
    expect stitcher.blocking_failure() is none and stitcher.pieces() == [(5, accepted(1))]
  }
}

type GuessEnd = hangs | fails_early | agrees

test "a guess at the wrong run-up doesn't hold up the right one, however it ends" {
  // The third stretch's first try is flat, and agrees with just one of the second's two tries.
  (first_try, rerun, guessed, needed) = each((8, 5, 4, 2), (5, 8, 2, 4))
  var stitcher = with_stretches(3, size: 4, overlap: 2)
  jobs = [stitcher.expect_job(0, 0), stitcher.expect_job(4, 1), stitcher.expect_job(8, 1)]
  for index, value in [first_try, first_try, 8] { stitcher.answer(jobs[index], value) }

  longest = stitcher.expect_job(4, 4)
  guess = stitcher.expect_job(8, guessed)
  match each(GuessEnd.all) {
    :hangs => {}
    :fails_early => stitcher.fail_job(guess, FilterFailed { feed: guess.feed(), fault: :timed_out })
    :agrees => stitcher.answer(guess, rerun)
  }

  stitcher.answer(longest, rerun)
  expect stitcher.pieces().size == 2 and stitcher.blocking_failure() is none
  _ = stitcher.expect_job(8, needed)
}

// This takes well under a second. Comparing every overlap again for each job takes minutes.
test "many stretches with long overlaps can wait behind a slow one" {
  count = 4000
  var stitcher = with_stretches(count, size: 1, overlap: 2000)
  slow = stitcher.expect_job(0, 0)
  for start in 1..count { stitcher.answer(stitcher.expect_job(start, 1), 5) }
  stitcher.answer(slow, 5)
  expect stitcher.pieces().size == count
}

type Choice = Int where 0 <= it <= 7

// Each step finishes one of the running jobs with a 0 or a 1, so that many seams change.
test "the verdicts that are kept are never out of date" (steps: List<(Choice, Bool)>) {
  var stitcher = with_stretches(6, size: 4, overlap: each(1, 2))
  var running = List<Job>()
  for (choice, is_one) in steps {
    while stitcher.start_job() is some(job) { running.push(job) }
    if running.is_empty() { break }
    stitcher.answer(running.remove(choice % running.size), Int(is_one))
    _ = stitcher.pieces()

    var left: [Int] = stitcher.left.values
    for slot in stitcher.slots {
      expect slot.verdict == verdicts.judge(left, slot.stretch, slot.tries, stitcher.rules)
      left = slot.best_overlap()
    }
  }
}
