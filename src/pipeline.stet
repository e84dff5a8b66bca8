// Takes each stretch from the recording, through a filter process, to the result. One task owns all
// the state, and hands jobs to the workers.
import error
import io
import tasks
import ./filter { Filter, FilterFailed }
import ./input { Input }
import ./mirror
import ./positions { Span, position_limit }
import ./recording { BadLine }
import ./report { Report }
import ./result_text
import ./source { Source }
import ./stitcher { Job, Piece, Stitcher }
import ./verdicts { Rules }
import ./workers { Batch, Board, WorkerCount }

// Later stretches go ahead while an early one is rerun. This bounds how far, and so the memory.
const stretches_per_worker = 4

// Why no more of the recording is read, though it hasn't ended.
type ReadStop =
  | bad_line(BadLine)
  | unreadable(io.Error)
  | doomed  // A stretch that's been cut needs a job that has failed.

pub type Pipeline {
  source: Source,
  stitcher: Stitcher,
  worker_count: WorkerCount,
  jobs_out: Int = 0,
  report: Report = Report.new(),
}
  // The stitcher has the latest stretches that were cut.
  claim @done_count() >= 0 and @stitcher.stretches() == @source.cutter.stretches[@done_count()..]
  // No sample has been forgotten that a rerun or a later stretch could be fed.
  claim every stretch in @stitcher.stretches() { @source.held_from <= stretch.reach.start }
  claim @source.held_from <= (@source.cutter.stretches.last()?.reach.start else -position_limit)
  // The result ends where the last of the other stretches does.
  claim @report.end == @source.cutter.stretches[..@done_count()].last()?.own.end

spec fn Pipeline.was_recorded(self, position: Int) -> Bool { @source.cutter.was_recorded(position) }

// The recording has a sample here, beyond the end of the result so far.
spec fn Pipeline.is_owed(self, position: Int) -> Bool {
  @was_recorded(position) and if @report.end is some(end) { position >= end }
}

spec fn Pipeline.is_complete(self) -> Bool {
  @source.cutter.has_ended and every position: Int { not @is_owed(position) }
}

// How many stretches have had their piece given out.
spec fn Pipeline.done_count(self) -> Int {
  @source.cutter.stretches.size - @stitcher.stretches().size
}

pub fn Pipeline.new(take source: Source, rules: Rules, worker_count: WorkerCount) -> Pipeline {
  proved require source.is_new()

  Pipeline { source, stitcher: Stitcher.new(rules), worker_count }
}

// Passes the result to `save`, and prints the list as it goes. `input` is what the source reads.
//
// Whatever the number of workers, this fails with the error that one worker would meet first:
//
// 1. For each stretch in turn, the failure of a filter that it needs, and then any error in
//    printing its lines or saving its piece.
// 2. A bad line or a read error, since it comes after every stretch that could be cut.
// 3. A recording with no samples.
//
// A recording that has changed takes the place of any of those but a filter's failure, since it can
// seem to be damaged. Any error stops every filter.
pub fn Pipeline.run(
  edit self,
  input: Input,
  filter: Filter,
  save: fn([u8]) fails io.Error,
) -> Report {
  claim if succeeds { @is_complete() and result == @report }

  // An empty result is never saved.
  claim if succeeds { result.end is some(end) and @was_recorded(end - 1) }

  count = @worker_count
  with Board = workers.BoardState.new(count) {
    _ = tasks.all(
      () => @coordinate(save),
      () => workers.work_until_dismissed(count, filter),
    ) catch e {
      if e is not FilterFailed(_) { input.check_unchanged() }
      fail e
    }
  }

  input.check_unchanged()
  @report
}

fn Pipeline.coordinate(edit self, save: fn([u8]) fails io.Error) {
  claim if succeeds { @is_complete() and @report.end is not none }

  var read_stop: ReadStop? = none
  loop {
    @start_jobs()
    if read_stop is none { read_stop = @add_stretches() }

    if @next_piece() is some((piece, list_lines)) {
      write(piece, list_lines, save)
    } else if @stitcher.blocking_failure() is some(failure) {
      fail failure
    } else if @jobs_out > 0 {
      @take_outcome()
    } else {
      break
    }
  }

  if @stitcher.stretch_count() > 0 { panic("a stretch is undecided, but needs no run") }
  match read_stop {
    none => {}
    some(:bad_line(problem)) => fail problem
    some(:unreadable(problem)) => fail problem
    some(:doomed) => panic("a needed job failed, but every piece was written")
  }

  error.check(@report.end is not none, "the recording has no samples")
  @report.repeats_skipped = @source.repeats_skipped
  workers.dismiss()
}

fn write(piece: Piece, list_lines: Str, save: fn([u8]) fails io.Error) {
  Board.set_result_end(piece.block.end())
  if not list_lines.is_empty() { io.write_stdout(list_lines) }
  for chunk in result_text.chunks(piece.block) { save(chunk) }
}

// Waits for any job to end, and tells the stitcher how it did.
fn Pipeline.take_outcome(edit self) {
  outcome = workers.next_outcome()
  @jobs_out -= 1
  match outcome {
    :printed(run) => @stitcher.finish_job(run.job, run.outputs, run.check_outputs)
    :failed(job, failure) => @stitcher.fail_job(job, failure)
    :not_needed => {}
  }
}

// Returns the next piece of the result if it's ready, and the list's lines about it.
fn Pipeline.next_piece(edit self) -> (Piece, Text)? {
  claim @source == old @source
  claim if result is none { self == old self }

  // The piece has the very next samples of the recording: none is skipped, repeated or made up.
  claim if result is some((piece, _)) {
    every position: Int {
      (piece.block.start <= position < piece.block.end())
        == ((old self).is_owed(position) and not @is_owed(position))
    }
  }

  // The list gives the whole of any gap before the piece, and only a real one.
  claim if result is some((piece, list_lines)) {
    spec first = old @report.end else piece.block.start
    list_lines.bytes == report.gap_line(first, piece.block.start - 1) + report.unsettled_line(piece)
      and (every position in first..piece.block.start { not @was_recorded(position) })
      and (old @report.end is none or @was_recorded(first - 1))
  }

  // Wherever the recording runs on from one piece to the next, their seam is accepted or flagged.
  // With mirroring, so is every start.
  claim if result is some((piece, _)) {
    spec is_start = not @was_recorded(piece.block.start - 1)
    (piece.judgment?.edge == :seam) == not is_start
      and (piece.judgment?.edge == :start) == (is_start and @source.cutter.lengths.mirror)
  }

  // Either is flagged only after the longest run-up that the user and the recording allow.
  claim if result is some((piece, _)) and piece.judgment is some(judgment) {
    spec lengths = @source.cutter.lengths
    judgment.decision is :accepted
      or judgment.run_up == lengths.max_run_up
      or (not lengths.mirror and not @was_recorded(piece.block.start - judgment.run_up - 1))
  }

  piece = try @stitcher.next_piece()
  list_lines = @report.note(piece)
  (piece, list_lines)
}

// Gives each idle worker a job, as far as the stretches that have been cut need any.
fn Pipeline.start_jobs(edit self) {
  while @jobs_out < @worker_count and @stitcher.start_job() is some(job) {
    workers.give(@batch_for(job))
    @jobs_out += 1
  }
}

// Reads on for the workers that are still idle. If it returns a reason to stop, don't call it
// again.
fn Pipeline.add_stretches(edit self) -> ReadStop? {
  claim @report == old @report
  claim if succeeds and result is none {
    @jobs_out > 0 or @stitcher.stretch_count() > 0 or @source.cutter.is_finished()
  }

  most_stretches = stretches_per_worker * @worker_count
  while @jobs_out < @worker_count and @stitcher.stretch_count() < most_stretches {
    if Board.is_doomed() { return :doomed }

    // A pipe that has stalled mustn't hold up a failure that's sure to end the run.
    next = tasks.cancel_when(() => @source.next_stretch(), workers.wait_until_doomed) catch e {
      return match e {
        _ if Board.is_doomed() => :doomed
        BadLine(problem) => :bad_line(problem)
        io.Error(problem) => :unreadable(problem)
      }
    }

    @stitcher.add(next else return none)
    @source.forget_before(@stitcher.earliest_needed() else panic("a stretch was just added"))
    @start_jobs()
  }

  none
}

fn Pipeline.batch_for(self, job: Job) -> Batch {
  require job.run_up <= job.stretch.longest_run_up
  proved require @stitcher.stretches().has(job.stretch)
  claim result.job == job and result.values.size == job.feed().size()
  claim result.check_values.size == (job.check_feed()?.size() else 0)

  // Both runs are fed only the samples of the stretch's part and their mirror images, each in its
  // place. That holds wherever the part turns out to end, if that hasn't been read yet.
  claim every part: Span {
    spec start = job.stretch.own.start
    if @source.cutter.may_be_part(part) and part.has(start) {
      @source.shows(part, start - job.run_up, result.values)
        and @source.shows(part, start - job.run_up / 2, result.check_values)
    }
  }

  reach = job.stretch.reach

  prove every part: Span {
    if @source.cutter.may_be_part(part) and part.has(job.stretch.own.start) {
      mirror.is_enough(reach, part, job.feed())
        and if job.check_feed() is some(feed) { mirror.is_enough(reach, part, feed) }
    }
  }

  var batch = Batch { job, values: @source.samples_for(job.feed(), reach) }
  if job.check_feed() is some(feed) { batch.check_values = @source.samples_for(feed, reach) }
  batch
}
