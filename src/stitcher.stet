// Holds the stretches that are being worked on, says which to run next, and gives them out in order
// once their seams and starts are decided. Runs may finish in any order.
import ./filter { FilterFailed }
import ./positions { Block, Length, Position }
import ./stretches { Edge, Feed, Stretch }
import ./verdicts { Decision, Rules, Try, Verdict, agree, is_flat }

// A guess is a rerun that's started before the other side of its seam is final, so it may not be
// needed after all. A start has no neighbor, so all of its runs are needed.
pub data Job { stretch: Stretch, run_up: Length, is_guess: Bool }

pub fn Job.feed(self) -> Feed { @stretch.feed(@run_up) }
pub fn Job.check_feed(self) -> Feed? { @stretch.check_feed(@run_up) }

// A job, and all that the filter printed for it: an output for each position that it was fed.
// `check_outputs` is the same for its check run, and is empty if it has none.
pub data Run { job: Job, outputs: List<Int>, check_outputs: List<Int> }

// Each of `values`, which are for the positions from `start` on, is this run's output for the
// sample at the same position.
pub spec fn Run.gave(self, start: Int, values: [Int]) -> Bool {
  first_fed = @job.stretch.own.start - @job.run_up
  every i, value in values { @outputs.get(start + i - first_fed) == value }
}

// `values` are the check run's outputs for just the samples that it's compared over.
pub spec fn Run.check_gave(self, values: [Int]) -> Bool {
  values.size == @job.stretch.check_size
    and every i, value in values { @check_outputs.get(@job.run_up / 2 + i) == value }
}

// What became of a seam or a mirrored start, and the run-up of the try that was written there.
pub data Judgment { edge: Edge, run_up: Length, decision: Decision }

// A try is accepted just when it agrees with the other side. It's only flagged, or accepted though
// it's flat, with the longest run-up.
spec fn Judgment.is_fair(self, stretch: Stretch, tried: Try, left: [Int], tolerance: Int) -> Bool {
  other_side: [Int] = match @edge {
    :seam => left
    :start => tried.check
  }

  @run_up == tried.run_up
    and (@decision is :accepted) == agree(other_side, tried.outputs, tolerance)
    and (@run_up == stretch.longest_run_up
      or (@decision is :accepted and not is_flat(tried.outputs, other_side.size)))
}

// A stretch's share of the result. A start that isn't mirrored has no judgment.
pub data Piece { block: Block, judgment: Judgment? }

type Slot {
  stretch: Stretch,
  tries: List<Try> = [],
  // How the tries compare with the neighbor's best so far. The first slot's neighbor is final.
  verdict: Verdict,
  // The run-ups that have been started. When the neighbor changes, so may the one that's wanted.
  started: List<Length> = [],
  failures: Map<Length, FilterFailed> = Map(),
}
  claim every tried in @tries { tried.outputs.size == @stretch.kept().size() }
  claim every tried in @tries { tried.check.size == @stretch.check_size }
  claim every tried in @tries { tried.run_up <= @stretch.longest_run_up }
  claim if @verdict is :write(chosen, _) { chosen < @tries.size }

// Returns the index of the try that would be written, or else of the latest, if there's any.
fn Slot.best(self) -> Size? {
  match @verdict {
    :write(chosen, _) => chosen
    :try_run_up(_) => Size.of(@tries.size - 1)
  }
}

// Returns what the best try made of the overlap with the next stretch.
fn Slot.best_overlap(self) -> [Int] {
  best = @best() else return []
  @tries[best].outputs[@stretch.own.size()..]
}

// Returns the left side of the seam at `index`. `first_left` is that of the first slot.
fn left_of(slots: [Slot], index: Size, first_left: [Int]) -> [Int] {
  if index == 0 { first_left } else { slots[index - 1].best_overlap() }
}

spec fn is_judged(slots: [Slot], index: Int, first_left: [Int], rules: Rules) -> Bool {
  slot = slots[index]
  slot.verdict.is_right(left_of(slots, index, first_left), slot.stretch, slot.tries, rules)
}

pub type Stitcher {
  rules: Rules,
  slots: List<Slot> = [],
  // What the run that supplied the latest piece made of the samples just after that piece.
  left: Block = Block { start: 0, values: [] },
  // Every run that has finished.
  runs: ProofOnly<List<Run>> = proof_only([]),
}
  claim every slot in @slots {
    every tried in slot.tries { @has_run(slot.stretch, tried) }
  }
  // No verdict is out of date.
  claim every index in 0..@slots.size { is_judged(@slots, index, @left.values, @rules) }
  claim every method except [finish_job] { @runs == old @runs }
  claim every method except [next_piece] { @left == old @left }
  claim every method { @rules == old @rules }

// The try has just what the filter printed for this stretch, with the try's run-up.
spec fn Stitcher.has_run(self, stretch: Stretch, tried: Try) -> Bool {
  any run in @runs {
    run.job.stretch == stretch
      and run.job.run_up == tried.run_up
      and run.gave(stretch.own.start, tried.outputs)
      and run.check_gave(tried.check)
  }
}

pub fn Stitcher.new(rules: Rules) -> Stitcher { Stitcher { rules } }

pub spec fn Stitcher.stretches(self) -> [Stretch] { @slots.map(slot => slot.stretch) }

pub fn Stitcher.stretch_count(self) -> Size { @slots.size }

// Returns the first position that a job for any of these stretches could be fed.
pub fn Stitcher.earliest_needed(self) -> Position? {
  claim result == @stretches().first()?.reach.start

  @slots.first()?.stretch.reach.start
}

pub fn Stitcher.add(edit self, stretch: Stretch) {
  claim @stretches() == (old self).stretches() + [stretch]

  // With no try to compare, the neighbor makes no difference.
  @slots.push(Slot { stretch, verdict: verdicts.judge([], stretch, [], @rules) })
}

// Returns the earliest run that seems to be needed, and that hasn't been started.
//
// Only the first seam's left side is final. The others are judged by their neighbor's best try
// so far, so that their reruns needn't take turns. A wrong guess only wastes a run or delays one,
// since a seam is judged again whenever either side changes.
pub fn Stitcher.start_job(edit self) -> Job? {
  claim @stretches() == (old self).stretches()
  claim if result is some(job) { @stretches().has(job.stretch) }

  (index, run_up) = try @find_job()
  edit slot = @slots[index]
  slot.started.push(run_up)
  is_guess = index > 0 and slot.stretch.has_seam() and not slot.tries.is_empty()
  Job { stretch: slot.stretch, run_up, is_guess }
}

// This is asked several times for each job, so its work mustn't depend on the lengths.
fn Stitcher.find_job(self) -> (Size, Length)? {
  for index, slot in @slots {
    if slot.verdict is :try_run_up(run_up) and not slot.started.has(run_up) {
      return (index, run_up)
    }
  }

  none
}

// `outputs` is all that the filter printed, and `check_outputs` all that any check run did.
pub fn Stitcher.finish_job(edit self, job: Job, outputs: [Int], check_outputs: [Int]) {
  require job.run_up <= job.stretch.longest_run_up
  require outputs.size == job.feed().size()
  require check_outputs.size == (job.check_feed()?.size() else 0)
  claim @runs == old @runs + [Run { job, outputs, check_outputs }]
  claim @stretches() == (old self).stretches()

  @runs = proof_only(@runs + [Run { job, outputs, check_outputs }])

  // The stretch is gone if an earlier try turned out to agree while this one was running.
  index = @slots.find_where(each => each.stretch == job.stretch) else return
  edit slot = @slots[index]
  kept = outputs[job.run_up..job.run_up + job.stretch.kept().size()]
  check_run_up = job.check_feed()?.before else 0
  check = check_outputs[check_run_up..check_run_up + job.stretch.check_size]
  slot.tries.push(Try { run_up: job.run_up, outputs: kept, check })
  judge_from(edit @slots, index, @left.values, @rules)
}

// Judges the slot at `first` again, and then each one whose neighbor may have a new best try.
fn judge_from(edit slots: [Slot], first: Size, first_left: [Int], rules: Rules) {
  proved require every index in 0..slots.size {
    index == first or index == first + 1 or is_judged(slots, index, first_left, rules)
  }

  claim every index in 0..slots.size { is_judged(slots, index, first_left, rules) }
  claim every index, slot in slots {
    slot.stretch == (old slots)[index].stretch and slot.tries == (old slots)[index].tries
  }

  for index in first..slots.size {
    invariant every other, slot in slots {
      slot.stretch == (old slots)[other].stretch and slot.tries == (old slots)[other].tries
    }

    // Only this slot can be out of date, and at first the one after it, so the loop may stop early.
    invariant every other in 0..slots.size {
      other == index
        or (index == first and other == first + 1)
        or is_judged(slots, other, first_left, rules)
    }

    left = left_of(slots, index, first_left)
    verdict = verdicts.judge(left, slots[index].stretch, slots[index].tries, rules)
    was_best = slots[index].best()
    slots[index].verdict = verdict
    if index > first and slots[index].best() == was_best { return }
  }
}

// Keeps a failure until the stretches before it are given out, and the run is known to be needed.
// If it ended the run at once, how that ends would depend on the number of jobs.
pub fn Stitcher.fail_job(edit self, job: Job, take failure: FilterFailed) {
  claim @stretches() == (old self).stretches()

  edit slot = @slots.first_where(each => each.stretch == job.stretch) else return
  slot.failures[job.run_up] = failure
}

// Returns the failure of a run that the next piece needs.
pub fn Stitcher.blocking_failure(self) -> FilterFailed? {
  claim if result is some(failure) {
    spec slot = @slots[0]
    any run_up: Length {
      slot.failures.get(run_up) == failure
        and verdicts.is_needed(run_up, @left.values, slot.stretch, slot.tries, @rules)
    }
  }

  slot = try @slots.first()
  if slot.verdict is :try_run_up(run_up) { slot.failures.get(run_up) } else { none }
}

// Removes the first stretch and returns its piece, unless it needs another run.
pub fn Stitcher.next_piece(edit self) -> Piece? {
  claim if result is none { self == old self }
  claim if result is not none {
    @slots == (old @slots)[1..] and @stretches() == (old self).stretches()[1..]
  }

  // The piece has one value for each of the stretch's own samples, and `left` has the overlap for
  // the next seam. Every seam and mirrored start is judged, and a seam has something to compare.
  claim if result is some(piece) {
    spec stretch = (old @slots)[0].stretch
    piece.block.covers(stretch.own)
      and @left.covers(stretch.overlap)
      and piece.judgment?.edge == stretch.edge()
      and if stretch.has_seam() {
        (old @left).start == piece.block.start and (old @left).values.size > 0
      }
  }

  // Both come from one try, so each value is the filter's output for the sample at the same
  // position. That's also the try that was judged.
  claim if result is some(piece) {
    spec slot = (old @slots)[0]
    any tried in slot.tries {
      tried.outputs == piece.block.values + @left.values
        and @has_run(slot.stretch, tried)
        and if piece.judgment is some(judgment) {
          judgment.is_fair(slot.stretch, tried, (old @left).values, @rules.tolerance)
        }
    }
  }

  slot = try @slots.first()
  stretch = slot.stretch
  if stretch.has_seam() and (@left.values.is_empty() or @left.start != stretch.own.start) {
    panic("a stretch doesn't follow the one before it")
  }

  :write(chosen, decision) = slot.verdict else return none
  run_up = slot.tries[chosen].run_up
  var values = @slots.remove(0).tries[chosen].outputs
  @left = Block { start: stretch.own.end, values: values.split_off(stretch.own.size()) }
  Piece {
    block: Block { start: stretch.own.start, values },
    judgment: stretch.edge().map(edge => Judgment { edge, run_up, decision }),
  }
}
