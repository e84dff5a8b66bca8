// Takes each stretch from the recording, through the filter, to the result.
import io
import ./filter { Filter }
import ./recording { Block }
import ./source { Source }

pub fn run(take source: Source, filter: Filter, save: fn([u8]) fails io.Error) {
  while source.next_stretch() is some(stretch) {
    source.forget_before(stretch.reach.start)
    run_up = stretch.longest_run_up()
    feed = stretch.feed(run_up)
    outputs = filter.run(feed, source.values(feed))
    own = outputs[run_up..run_up + stretch.own.size()]
    save(Block { start: stretch.own.start, values: own }.lines())
  }
}
