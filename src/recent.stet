// Remembers which of the latest positions were recorded, so that a repeat can be told from a sample
// that comes too late. It outlasts their values, which are dropped once they've been filtered.
import ./recording { Position, position_limit }
import ./stretches { Length, Span }

pub type Recent {
  // How many positions the recording may step back over.
  pub readonly repeats: Length,
  // The position just past the highest one.
  pub readonly end: Position = 1 - position_limit,
  // The parts with no gap that reach `start()` or beyond, in order.
  parts: Deque<Span> = Deque(),
}

pub fn Recent.new(repeats: Length) -> Recent { Recent { repeats } }

// The lowest position that the recording may step back to.
pub fn Recent.start(self) -> Int { @end - @repeats }

pub fn Recent.was_recorded(self, position: Int) -> Bool {
  at = @parts.size.partition_point(i => @parts[i].end <= position)
  @parts.get(at) is some(part) and part.start <= position
}

// Takes the positions of the next samples.
pub fn Recent.add(edit self, span: Span) {
  require @end <= span.start < span.end

  if edit @parts.last() is some(last) and last.end == span.start {
    last.end = span.end
  } else {
    @parts.push_back(span)
  }

  @end = span.end
  while @parts.first() is some(part) and part.end <= @start() { @parts.pop_front() }
}
