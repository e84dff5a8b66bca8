// The text of a recording, which has a line such as "1200 -37" for each sample: its position, and
// then its value. A result is written the same way.

// Positions have at most 18 digits, so that sums of positions and lengths fit in an Int.
pub const position_limit = 1_000_000_000_000_000_000

// A sample's position, or the one just past the last sample.
pub type Position = Int where -position_limit < it <= position_limit

// Samples with no gap between them.
pub data Block { start: Position, values: List<Int> }

pub fn Block.end(self) -> Int { @start + @values.size }

pub table Problem | message: LogLine {
  not_a_sample    | "expected a position and a value, both integers of 64 bits"
  far_position    | "the position has more than 18 digits"
  out_of_order    | "the position isn't after the one before it"
}

pub data BadLine { line_number: Int, problem: Problem }

BadLine is Shown {
  fn text(self) -> LogLine { "line {@line_number} of the recording: {@problem.message}" }
}

const separator = ascii_set(" \t")

// Reads a recording a piece at a time. `earliest` is the lowest position that may come next.
pub type Parser { line_number: Int = 0, earliest: Int = -position_limit }

pub fn Parser.new() -> Parser { Parser {} }

// Returns the samples in the next lines, which have to be whole ones.
pub fn Parser.parse(edit self, lines: [u8]) -> List<Block> {
  var blocks = List<Block>()
  for line in lines.lines() {
    @line_number += 1
    (position, value) = @parse_line(line) else continue
    if position < @earliest { fail @refusal(:out_of_order) }
    if blocks.is_empty() or position > @earliest {
      blocks.push(Block { start: position, values: [] })
    }

    blocks[blocks.size - 1].values.push(value)
    @earliest = position + 1
  }

  blocks
}

// Returns the position and the value, or none for a blank line or a comment.
fn Parser.parse_line(self, line: [u8]) -> (Position, Int)? {
  text = line.trim()
  if text.is_empty() or text[0] == '#' { return none }
  split = text.find_in(separator) else fail @refusal(:not_a_sample)
  position = text[..split].to_int() else fail @refusal(:not_a_sample)
  value = text[split..].trim().to_int() else fail @refusal(:not_a_sample)
  if not (-position_limit < position < position_limit) { fail @refusal(:far_position) }
  (position, value)
}

fn Parser.refusal(self, problem: Problem) -> BadLine {
  BadLine { line_number: @line_number, problem }
}

pub fn Block.lines(self) -> List<u8> {
  var lines = List<u8>()
  for offset, value in @values {
    lines.extend_number(@start + offset, 10)
    lines.push(' ')
    lines.extend_number(value, 10)
    lines.push('\n')
  }

  lines
}
