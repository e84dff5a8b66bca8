// The text of a recording, which has a line such as "1200 -37" for each sample: its position, and
// then its value. A result is written the same way.

// Positions have at most 18 digits, so that sums of positions and lengths fit in an Int.
pub const position_limit = 1_000_000_000_000_000_000

// A sample's position, or the one just past the last sample.
pub type Position = Int where -position_limit < it <= position_limit

// Samples with no gap between them.
pub data Block { start: Position, values: List<Int> }

pub fn Block.end(self) -> Int { @start + @values.size }

pub table Problem | message: LogLine {
  not_a_sample    | "expected a position and a value, both integers of 64 bits"
  far_position    | "the position has more than 18 digits"
  out_of_order    | "the position isn't after the one before it"
  too_long        | "the line is far too long to be a sample"
}

pub data BadLine { line_number: Int, problem: Problem }

BadLine is Shown {
  fn text(self) -> LogLine { "line {@line_number} of the recording: {@problem.message}" }
}

const separator = ascii_set(" \t")

// Whole lines of a recording, and the number of the first of them.
pub data Excerpt { first_line: Int, text: List<u8> }

// An excerpt's samples, and the number of the line that has the first one.
pub data Parsed { blocks: List<Block> = [], first_sample_line: Int = 0 }

// Excerpts are parsed independently, so that several cores can do it. Then call `check_follows`.
pub fn Excerpt.parse(self) -> Parsed {
  var parsed = Parsed {}, next_position = 0
  for offset, line in @text.lines() {
    line_number = @first_line + offset
    (position, value) = parse_line(line, line_number) else continue
    if parsed.blocks.is_empty() {
      parsed.first_sample_line = line_number
    } else if position < next_position {
      fail BadLine { line_number, problem: :out_of_order }
    }

    if parsed.blocks.is_empty() or position > next_position {
      parsed.blocks.push(Block { start: position, values: [] })
    }

    parsed.blocks[parsed.blocks.size - 1].values.push(value)
    next_position = position + 1
  }

  parsed
}

// `end` is the position just past the last sample of the earlier excerpts.
pub fn Parsed.check_follows(self, end: Int) {
  if @blocks.first() is some(block) and block.start < end {
    fail BadLine { line_number: @first_sample_line, problem: :out_of_order }
  }
}

// Returns the position and the value, or none for a blank line or a comment.
fn parse_line(line: [u8], line_number: Int) -> (Position, Int)? {
  text = line.trim()
  if text.is_empty() or text[0] == '#' { return none }
  not_a_sample = BadLine { line_number, problem: :not_a_sample }
  split = text.find_in(separator) else fail not_a_sample
  position = text[..split].to_int() else fail not_a_sample
  value = text[split..].trim().to_int() else fail not_a_sample
  if not (-position_limit < position < position_limit) {
    fail BadLine { line_number, problem: :far_position }
  }

  (position, value)
}

// Returns the lines for the samples from index `from` up to `to`.
pub fn Block.lines(self, from: Size, to: Size) -> List<u8> {
  var lines = List<u8>()
  for index in from..to {
    lines.extend_number(@start + index, 10)
    lines.push(' ')
    lines.extend_number(@values[index], 10)
    lines.push('\n')
  }

  lines
}
