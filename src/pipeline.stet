// Takes each stretch from the recording, through the filter, to the result.
import io
import ./filter { Filter }
import ./report { Report }
import ./seams { Rules }
import ./source { Source }
import ./stitcher { Stitcher }

// Passes the result to `save`, and prints the list of gaps and unsettled seams as it finds them.
pub fn run(
  take source: Source,
  filter: Filter,
  rules: Rules,
  save: fn([u8]) fails io.Error,
) -> Report {
  var stitcher = Stitcher.new(rules), report = Report.new()
  while source.next_stretch() is some(stretch) {
    stitcher.add(stretch)
    source.forget_before(stretch.reach.start)
    while stitcher.start_job() is some(job) {
      feed = job.stretch.feed(job.run_up)
      stitcher.finish_job(job, filter.run(feed, source.values(feed)))
    }

    while stitcher.next_piece() is some(piece) {
      findings = report.note(piece)
      if not findings.is_empty() { io.write_stdout(findings) }
      save(piece.block.lines())
    }
  }

  report
}
