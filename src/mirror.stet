// Continues a part of the recording both ways, by reflection in its first and last samples:
//
//     … a b c b [a b c] b a b c …
import ./positions { Span }
import ./stretches { Feed }

// The position in `part` whose sample shows at `position`. It's reflected in one end or the other
// until it's inside.
pub spec fn original(part: Span, position: Int) -> Int {
  claim part.size() == 0 or part.has(result)
  decreases max(max(part.start - position, position - (part.end - 1)), 0)

  (first, last) = (part.start, part.end - 1)
  if last <= first { return first }
  if position < first { return original(part, first + (first - position)) }
  if position > last { original(part, last - (position - last)) } else { position }
}

// `span` is enough of `part` to make `feed` from, and the feed is only mirrored at the part's ends.
pub spec fn is_enough(span: Span, part: Span, feed: Feed) -> Bool {
  recorded = feed.recorded
  part.start <= span.start <= recorded.start < recorded.end <= span.end <= part.end
    and (feed.before == 0
      or (recorded.start == part.start and span.end >= min(part.start + 1 + feed.before, part.end)))
    and (feed.after == 0
      or (recorded.end == part.end and span.start <= max(part.end - 1 - feed.after, part.start)))
}

// Works out `original` in one step, however far away the position is.
fn reflect(part: Span, position: Int) -> Int {
  require part.size() > 0
  claim result == original(part, position)

  if part.start <= position < part.end { return position }
  if part.size() == 1 { return part.start }
  period = 2 * (part.size() - 1)
  offset = (position - part.start).floor_mod(period)
  proof mirroring_repeats(part, position, (position - part.start).floor_div(period), offset)
  part.start + min(offset, period - offset)
}

proof fn mirroring_repeats(part: Span, position: Int, laps: Int, offset: Int) {
  spec period = 2 * (part.size() - 1)

  require period > 0, 0 <= offset <= period, position == part.start + laps * period + offset

  claim original(part, position) == part.start + min(offset, period - offset)

  decreases max(max(part.start - position, position - (part.end - 1)), 0)

  if position < part.start {
    mirroring_repeats(part, 2 * part.start - position, -laps - 1, period - offset)
  } else if position >= part.end {
    mirroring_repeats(part, 2 * (part.end - 1) - position, -laps, period - offset)
  }
}

// Returns as much of `part` as shows in `feed`, so that a short run-up costs little.
pub fn originals(part: Span, feed: Feed) -> Span {
  recorded = feed.recorded
  Span {
    start: max(min(recorded.start, recorded.end - 1 - feed.after), part.start),
    end: min(max(recorded.end, recorded.start + 1 + feed.before), part.end),
  }
}

// Returns the samples for `feed`. `values` are the samples at `span`, which has its originals.
pub fn extend(span: Span, values: [Int], feed: Feed) -> List<Int> {
  require values.size == span.size() > 0
  claim result.size == feed.size()
  claim every i, value in result {
    value == values[original(span, feed.start() + i) - span.start]
  }

  List.filled_by(feed.size(), i => values[reflect(span, feed.start() + i) - span.start])
}
