// Takes each stretch from the recording, through a filter process, to the result. One task owns all
// the state, and hands runs to worker tasks that each tend one process at a time.
import error
import io
import queue { Queue, Request, Response }
import tasks
import ./filter { Filter, FilterFailed }
import ./mirror
import ./recording { position_limit }
import ./report { Report }
import ./result_text
import ./seams { Rules }
import ./source { Source }
import ./stitcher { Job, Piece, Run, Stitcher }
import ./stretches { Span }

pub type WorkerCount = Int where 1 <= it <= 65_536

// Later stretches go ahead while an early one is rerun. This bounds how far, and so the memory.
const stretches_per_worker = 4

// A job with the samples to feed the filter, and those for its check run if it has one.
data Batch { job: Job, values: List<Int>, check_values: List<Int> = [] }

type Outcome = printed(Run) | failed(Job, FilterFailed) | not_needed

shared port Waiting = Queue<Batch> { handle }
shared port Finished = Queue<Outcome> { handle }

fn waiting(take request: Request<Batch>) -> Response<Batch> { Waiting.handle(request) }
fn finished(take request: Request<Outcome>) -> Response<Outcome> { Finished.handle(request) }

// Tells the workers how far the result has got, so that they can stop runs that it has passed. They
// in turn say when a run that's needed has failed, so that the recording isn't waited for.
shared port Progress = Status { advance, has_passed, doom, is_doomed }

type Status { result_end: Int = -position_limit, has_failed: Bool = false }

const advanced = tasks.Notify.new()
const doomed = tasks.Notify.new()

fn Status.advance(edit self, position: Int) {
  @result_end = position
  advanced.wake_all()
}

fn Status.has_passed(self, job: Job) -> Bool { job.stretch.own.end <= @result_end }

fn Status.doom(edit self) {
  @has_failed = true
  doomed.wake_all()
}

fn Status.is_doomed(self) -> Bool { @has_failed }

pub type Pipeline {
  source: Source,
  stitcher: Stitcher,
  workers: WorkerCount,
  jobs_out: Int = 0,
  report: Report = Report.new(),
}
  // The stitcher has the latest stretches that were cut.
  claim @done_count() >= 0 and @stitcher.stretches() == @source.cutter.stretches[@done_count()..]
  // No sample has been forgotten that a rerun or a later stretch could be fed.
  claim every stretch in @stitcher.stretches() { @source.held_from <= stretch.reach.start }
  claim @source.held_from <= (@source.cutter.stretches.last()?.reach.start else -position_limit)
  // The result ends where the last of the other stretches does.
  claim @report.end == @source.cutter.stretches[..@done_count()].last()?.own.end

spec fn Pipeline.was_recorded(self, position: Int) -> Bool { @source.cutter.was_recorded(position) }

// The recording has a sample here, beyond the end of the result so far.
spec fn Pipeline.is_owed(self, position: Int) -> Bool {
  @was_recorded(position) and if @report.end is some(end) { position >= end }
}

spec fn Pipeline.is_complete(self) -> Bool {
  @source.cutter.has_ended and every position: Int { not @is_owed(position) }
}

// How many stretches have had their piece given out.
spec fn Pipeline.done_count(self) -> Int {
  @source.cutter.stretches.size - @stitcher.stretches().size
}

pub fn Pipeline.new(take source: Source, rules: Rules, workers: WorkerCount) -> Pipeline {
  proved require source.is_new()

  Pipeline { source, stitcher: Stitcher.new(rules), workers }
}

// Passes the result to `save`, and prints the list of gaps and of unsettled seams and starts as it
// finds them. It fails with the error that one worker would meet first, which stops every filter.
pub fn Pipeline.run(edit self, filter: Filter, save: fn([u8]) fails io.Error) -> Report {
  claim if succeeds { @is_complete() and result == @report }

  // An empty result is never saved.
  claim if succeeds { result.end is some(end) and @was_recorded(end - 1) }

  workers = @workers
  with Waiting = Queue<Batch>.new(workers),
      Finished = Queue<Outcome>.new(workers),
      Progress = Status {} {
    _ = tasks.all(() => @coordinate(save), () => tasks.each_index(workers, _ => work(filter)))
  }

  @report
}

fn work(filter: Filter) {
  while queue.pop(waiting) is :ok(batch) {
    outcome = if batch.job.is_guess { run_guess(filter, batch) } else { run_needed(filter, batch) }
    if not queue.put(finished, outcome) { fail NoAnswer {} }
  }
}

// A check run follows its try, so that a worker never has two processes at once.
fn run_batch(filter: Filter, batch: Batch) -> Run {
  job = batch.job
  var run = Run { job, outputs: filter.run(job.feed(), batch.values), check_outputs: [] }
  if job.check_feed() is some(feed) { run.check_outputs = filter.run(feed, batch.check_values) }
  run
}

fn run_needed(filter: Filter, batch: Batch) -> Outcome {
  run = run_batch(filter, batch) catch FilterFailed(failure) {
    Progress.doom()
    return :failed(batch.job, failure)
  }

  :printed(run)
}

// Stops the filter if the stretch's piece is given out without this run.
fn run_guess(filter: Filter, batch: Batch) -> Outcome {
  job = batch.job
  run = tasks.cancel_when(
    () => run_batch(filter, batch),
    () => {
      _ = advanced.wait_until(forever, () => Progress.has_passed(job))
    },
  ) catch e {
    if Progress.has_passed(job) { return :not_needed }
    FilterFailed(failure) = e else fail e
    return :failed(job, failure)
  }

  :printed(run)
}

fn Pipeline.coordinate(edit self, save: fn([u8]) fails io.Error) {
  claim if succeeds { @is_complete() and @report.end is not none }

  loop {
    @start_jobs()
    @add_stretches() catch e {
      // One worker would have finished the earlier stretches by now, so their errors come first.
      while @step(save) { @start_jobs() }
      fail e
    }

    if not @step(save) { break }
  }

  if @stitcher.stretch_count() > 0 { panic("a stretch is undecided, but needs no run") }
  error.check(@report.end is not none, "the recording has no samples")
  @report.repeats_skipped = @source.repeats_skipped
  queue.close(waiting)
}

// Saves the next piece, or else waits for a job. Returns false if there's neither.
fn Pipeline.step(edit self, save: fn([u8]) fails io.Error) -> Bool {
  claim if succeeds and not result { self == old self and @jobs_out <= 0 }

  if @next_piece() is some((piece, findings)) {
    Progress.advance(piece.block.end())
    if not findings.is_empty() { io.write_stdout(findings) }
    for chunk in result_text.chunks(piece.block) { save(chunk) }
    return true
  }

  if @stitcher.blocking_failure() is some(failure) { fail failure }
  if @jobs_out <= 0 { return false }
  :ok(outcome) = queue.pop(finished) else fail NoAnswer {}
  @jobs_out -= 1
  match outcome {
    :printed(run) => @stitcher.finish_job(run.job, run.outputs, run.check_outputs)
    :failed(job, failure) => @stitcher.fail_job(job, failure)
    :not_needed => {}
  }

  true
}

// Returns the next piece of the result if it's ready, and the list's lines about it.
fn Pipeline.next_piece(edit self) -> (Piece, Text)? {
  claim @source == old @source
  claim if result is none { self == old self }

  // The piece has the very next samples of the recording: none is skipped, repeated or made up.
  claim if result is some((piece, _)) {
    every position: Int {
      (piece.block.start <= position < piece.block.end())
        == ((old self).is_owed(position) and not @is_owed(position))
    }
  }

  // The list gives the whole of any gap before the piece, and only a real one.
  claim if result is some((piece, findings)) {
    spec first = old @report.end else piece.block.start
    findings.bytes == report.gap_line(first, piece.block.start - 1) + report.seam_line(piece)
      and (every position in first..piece.block.start { not @was_recorded(position) })
      and (old @report.end is none or @was_recorded(first - 1))
  }

  // Wherever the recording runs on from one piece to the next, their seam is accepted or flagged.
  // It's flagged only after the longest run-up that the user and the recording allow.
  claim if result is some((piece, _)) {
    spec start = piece.block.start
    (piece.seam is :accepted(_) | :unsettled(_, _)) == @was_recorded(start - 1)
      and if piece.seam is :unsettled(run_up, _) {
        run_up == @source.cutter.lengths.max_run_up
          or (not @source.cutter.lengths.mirror and not @was_recorded(start - run_up - 1))
      }
  }

  // With mirroring, every start is accepted, or flagged after the longest run-up.
  claim if result is some((piece, _)) {
    spec lengths = @source.cutter.lengths
    (piece.seam is :accepted_start(_) | :unsettled_start(_, _))
        == (lengths.mirror and not @was_recorded(piece.block.start - 1))
      and if piece.seam is :unsettled_start(run_up, _) { run_up == lengths.max_run_up }
  }

  piece = try @stitcher.next_piece()
  findings = @report.note(piece)
  (piece, findings)
}

// Gives each idle worker a job, as far as the stretches that have been cut need any.
fn Pipeline.start_jobs(edit self) {
  while @jobs_out < @workers and @stitcher.start_job() is some(job) {
    if not queue.put(waiting, @batch_for(job)) { fail NoAnswer {} }
    @jobs_out += 1
  }
}

// Reads on for the workers that are still idle. Fails with NoAnswer once a needed run has failed.
fn Pipeline.add_stretches(edit self) {
  claim @report == old @report
  claim if succeeds {
    @jobs_out > 0 or @stitcher.stretch_count() > 0 or @source.cutter.is_finished()
  }

  while @jobs_out < @workers and @stitcher.stretch_count() < stretches_per_worker * @workers {
    if Progress.is_doomed() { fail NoAnswer {} }
    next = tasks.cancel_when(
      () => @source.next_stretch(),
      () => { _ = doomed.wait_until(forever, () => Progress.is_doomed()) },
    )

    @stitcher.add(next else return)
    @source.forget_before(@stitcher.earliest_needed() else panic("a stretch was just added"))
    @start_jobs()
  }
}

fn Pipeline.batch_for(self, job: Job) -> Batch {
  require job.run_up <= job.stretch.longest_run_up
  proved require @stitcher.stretches().has(job.stretch)
  claim result.job == job and result.values.size == job.feed().size()
  claim result.check_values.size == (job.check_feed()?.size() else 0)

  // Both runs are fed only the samples of the stretch's part and their mirror images, each in its
  // place. That holds wherever the part turns out to end, if that hasn't been read yet.
  claim every part: Span {
    spec start = job.stretch.own.start
    if @source.cutter.may_be_part(part) and part.has(start) {
      @source.shows(part, start - job.run_up, result.values)
        and @source.shows(part, start - job.run_up / 2, result.check_values)
    }
  }

  reach = job.stretch.reach

  prove every part: Span {
    if @source.cutter.may_be_part(part) and part.has(job.stretch.own.start) {
      mirror.is_enough(reach, part, job.feed())
        and if job.check_feed() is some(feed) { mirror.is_enough(reach, part, feed) }
    }
  }

  var batch = Batch { job, values: @source.samples_for(job.feed(), reach) }
  if job.check_feed() is some(feed) { batch.check_values = @source.samples_for(feed, reach) }
  batch
}
