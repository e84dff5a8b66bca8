// Continues a part of the recording both ways, by reflection in its first and last samples:
//
//     … a b c b [a b c] b a b c …
import ./stretches { Feed, Span }

// Returns the position in `part` whose sample shows at `position`.
fn reflect(part: Span, position: Int) -> Int {
  require part.size() > 0

  if part.start <= position < part.end { return position }
  if part.size() == 1 { return part.start }
  period = 2 * (part.size() - 1)
  offset = (position - part.start).floor_mod(period)
  part.start + min(offset, period - offset)
}

// Returns as much of `part` as shows in `feed`, so that a short run-up costs little.
pub fn originals(part: Span, feed: Feed) -> Span {
  recorded = feed.recorded
  Span {
    start: max(min(recorded.start, recorded.end - 1 - feed.after), part.start),
    end: min(max(recorded.end, recorded.start + 1 + feed.before), part.end),
  }
}

// Returns the samples for `feed`. `values` are the samples at `span`, which has its originals.
pub fn extend(span: Span, values: [Int], feed: Feed) -> List<Int> {
  require values.size == span.size() > 0

  List.filled_by(feed.size(), i => values[reflect(span, feed.start() + i) - span.start])
}
