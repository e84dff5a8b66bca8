// Remembers which of the latest positions were recorded, so that a repeat can be told from a sample
// that comes too late. It outlasts their values, which are dropped once they've been filtered.
import ./positions { Length, Position, Span, position_limit }

pub type Recent {
  // How many positions the recording may step back over.
  pub readonly repeats: Length,
  // The position just past the highest one.
  pub readonly end: Position = 1 - position_limit,
  // The parts that reach `start()` or beyond, in order.
  parts: Deque<Span> = Deque(),
}
  claim every part in @parts { part.start < part.end <= @end }
  claim every i in 0..@parts.size {
    every j in i + 1..@parts.size { @parts[i].end <= @parts[j].start }
  }

pub spec fn Recent.has(self, position: Int) -> Bool {
  any part in @parts { part.has(position) }
}

pub spec fn Recent.is_new(self) -> Bool { @end == 1 - position_limit and @parts.is_empty() }

pub fn Recent.new(repeats: Length) -> Recent {
  claim result.is_new() and result.repeats == repeats

  Recent { repeats }
}

// The lowest position that the recording may step back to.
pub fn Recent.start(self) -> Int { @end - @repeats }

pub fn Recent.was_recorded(self, position: Int) -> Bool {
  claim result == @has(position)

  at = @parts.size.partition_point(i => @parts[i].end <= position)
  @parts.get(at) is some(part) and part.start <= position
}

// Takes the positions of the next samples.
pub fn Recent.add(edit self, span: Span) {
  require @end <= span.start < span.end
  claim @end == span.end and @repeats == old @repeats

  // No position is made up, and none that may be stepped back to is forgotten.
  claim every position: Int {
    if @has(position) or position >= @start() {
      @has(position) == ((old self).has(position) or span.has(position))
    }
  }

  if edit @parts.last() is some(last) and last.end == span.start {
    last.end = span.end
  } else {
    @parts.push_back(span)
  }

  @end = span.end
  while @parts.first() is some(part) and part.end <= @start() { @parts.pop_front() }
}
