// The tasks that run the filter. Each takes a job from the board, tends one process at a time, and
// puts the outcome back.
import queue { Queue, Request, Response }
import tasks
import ./filter { Filter, FilterFailed }
import ./positions { position_limit }
import ./stitcher { Job, Run }

pub type WorkerCount = Int where 1 <= it <= 65_536

// A job with the samples to feed the filter, and those for its check run if it has one.
pub data Batch { job: Job, values: List<Int>, check_values: List<Int> = [] }

pub type Outcome = printed(Run) | failed(Job, FilterFailed) | not_needed

// All that the workers share with the task that gives them their jobs.
pub shared port Board = BoardState {
  handle_waiting,
  handle_finished,
  set_result_end,
  has_passed,
  doom,
  is_doomed,
}

pub type BoardState {
  waiting: Queue<Batch>,
  finished: Queue<Outcome>,
  // How far the result has got. A guess that it has passed isn't needed.
  result_end: Int = -position_limit,
  // A job that's needed has failed, so no more of the recording could make a difference.
  doomed: Bool = false,
}

const result_advanced = tasks.Notify.new()
const became_doomed = tasks.Notify.new()

pub fn BoardState.new(count: WorkerCount) -> BoardState {
  BoardState { waiting: Queue.new(count), finished: Queue.new(count) }
}

fn BoardState.handle_waiting(edit self, take request: Request<Batch>) -> Response<Batch> {
  @waiting.handle(request)
}

fn BoardState.handle_finished(edit self, take request: Request<Outcome>) -> Response<Outcome> {
  @finished.handle(request)
}

fn BoardState.set_result_end(edit self, position: Int) {
  @result_end = position
  result_advanced.wake_all()
}

fn BoardState.has_passed(self, job: Job) -> Bool { job.stretch.own.end <= @result_end }

fn BoardState.doom(edit self) {
  @doomed = true
  became_doomed.wake_all()
}

fn BoardState.is_doomed(self) -> Bool { @doomed }

fn waiting(take request: Request<Batch>) -> Response<Batch> { Board.handle_waiting(request) }
fn finished(take request: Request<Outcome>) -> Response<Outcome> { Board.handle_finished(request) }

pub fn give(take batch: Batch) {
  if not queue.put(waiting, batch) { fail NoAnswer {} }
}

// Waits for any job to end.
pub fn next_outcome() -> Outcome {
  :ok(outcome) = queue.pop(finished) else fail NoAnswer {}
  outcome
}

pub fn wait_until_doomed() {
  _ = became_doomed.wait_until(forever, () => Board.is_doomed())
}

// Says that there are no more jobs.
pub fn dismiss() { queue.close(waiting) }

pub fn work_until_dismissed(count: WorkerCount, filter: Filter) {
  tasks.each_index(count, _ => work(filter))
}

fn work(filter: Filter) {
  while queue.pop(waiting) is :ok(batch) {
    outcome = if batch.job.is_guess { run_guess(filter, batch) } else { run_needed(filter, batch) }
    if not queue.put(finished, outcome) { fail NoAnswer {} }
  }
}

fn run_needed(filter: Filter, batch: Batch) -> Outcome {
  run = run_batch(filter, batch) catch FilterFailed(failure) {
    Board.doom()
    return :failed(batch.job, failure)
  }

  :printed(run)
}

// Stops the filter if the stretch's piece is given out without this run.
fn run_guess(filter: Filter, batch: Batch) -> Outcome {
  job = batch.job
  run = tasks.cancel_when(
    () => run_batch(filter, batch),
    () => {
      _ = result_advanced.wait_until(forever, () => Board.has_passed(job))
    },
  ) catch e {
    if Board.has_passed(job) { return :not_needed }
    FilterFailed(failure) = e else fail e
    return :failed(job, failure)
  }

  :printed(run)
}

// A check run follows its try, so that a worker never has two processes at once.
fn run_batch(filter: Filter, batch: Batch) -> Run {
  job = batch.job
  var run = Run { job, outputs: filter.run(job.feed(), batch.values), check_outputs: [] }
  if job.check_feed() is some(feed) { run.check_outputs = filter.run(feed, batch.check_values) }
  run
}
