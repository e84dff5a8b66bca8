// The basic types: a sample's position, and the lengths, spans and blocks that go by positions.

// Positions have at most 18 digits, so that sums of positions and lengths fit in an Int.
pub const position_limit = 1_000_000_000_000_000_000

// A sample's position, or the one just past the last sample.
pub type Position = Int where -position_limit < it <= position_limit

// A number of samples.
pub type Length = Int where 0 <= it <= position_limit
pub type PositiveLength = Int where 1 <= it <= position_limit

// The positions from `start` up to, but not including, `end`.
pub data Span { start: Position, end: Position } where start <= end

pub fn Span.size(self) -> Int { @end - @start }
pub spec fn Span.has(self, position: Int) -> Bool { @start <= position < @end }

// Samples with no gap between them.
pub data Block { start: Position, values: List<Int> }

pub fn Block.end(self) -> Int { @start + @values.size }

pub spec fn Block.covers(self, span: Span) -> Bool {
  @start == span.start and @values.size == span.size()
}

pub spec fn Block.has(self, position: Int, value: Int) -> Bool {
  @values.get(position - @start) == value
}
