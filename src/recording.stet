// The text of a recording, which has a line such as "1200 -37" for each sample: its position, and
// then its value.
part proofs/recording

import ./positions { Block, Length, Position, position_limit }
import ./recent { Recent }

pub spec fn has_sample(blocks: [Block], position: Int, value: Int) -> Bool {
  any block in blocks { block.has(position, value) }
}

// The blocks are in order, none is empty, and no two have the same position.
pub spec fn are_ascending(blocks: [Block]) -> Bool {
  every i, block in blocks {
    block.values.size > 0
      and every j in i + 1..blocks.size { block.start + block.values.size <= blocks[j].start }
  }
}

pub table Problem | message: LogLine {
  not_a_sample    | "expected a position and a value, both integers of 64 bits"
  far_position    | "the position has more than 18 digits"
  out_of_order    | "the position isn't after the one before it"
  not_a_repeat    | "the position isn't after the one before it, and no earlier line has it"
  too_long        | "the line is far too long to be a sample"
  cut_short       | "it has no line feed, so it may be cut short"
}

pub data BadLine { line_number: Int, problem: Problem }

BadLine is Shown {
  fn text(self) -> LogLine { "line {@line_number} of the recording: {@problem.message}" }
}

const separator = ascii_set(" \t")

// Whole lines of a recording, and the number of the first of them.
pub data Excerpt { first_line: Int, text: List<u8> }

// An excerpt's samples, and how many of its lines were skipped as repeats.
pub data Parsed { blocks: List<Block> = [], skipped: Int = 0 }

// The position and the value on a line that has two integers, with spaces or tabs between them.
pub spec fn sample_on(line: [u8]) -> (Int, Int)? {
  text = line.trim()
  split = try text.find_in(separator)
  (try parsed_int(text[..split]), try parsed_int(text[split..].trim()))
}

pub spec fn is_blank_or_comment(line: [u8]) -> Bool { line.trim().first() is none | some('#') }

// The line is blank, a comment, or a sample whose numbers are in range.
spec fn is_valid(line: [u8]) -> Bool {
  (position, value) = sample_on(line) else return is_blank_or_comment(line)
  position.abs() < position_limit and Int.min_value() <= value <= Int.max_value()
}

pub spec fn has_line_at(lines: [List<u8>], position: Int) -> Bool {
  any line in lines { sample_on(line) is some(sample) and sample.0 == position }
}

// No line has this position or a higher one.
pub spec fn are_below(lines: [List<u8>], position: Int) -> Bool {
  every line in lines {
    if sample_on(line) is some(sample) { sample.0 < position }
  }
}

// The value on the first line that has this position.
pub spec fn first_value(lines: [List<u8>], position: Int) -> Int? {
  claim (result is not none) == has_line_at(lines, position)
  claim if result is some(value) {
    any line in lines { sample_on(line) == (position, value) }
  }

  last = lines.last() else return none
  if first_value(lines[..lines.size - 1], position) is some(value) { return value }
  if sample_on(last) is some(sample) and sample.0 == position { sample.1 } else { none }
}

// After `earlier` and then `lines`, this position is a new highest one, or repeats a recent one.
spec fn may_come_next(earlier: Recent, lines: [List<u8>], position: Int) -> Bool {
  (position >= earlier.end and are_below(lines, position))
    or (position + earlier.repeats >= earlier.end
      and are_below(lines, position + earlier.repeats)
      and (earlier.has(position) or has_line_at(lines, position)))
}

// Each line is well formed, and in its place.
pub spec fn may_follow(earlier: Recent, lines: [List<u8>]) -> Bool {
  every i, line in lines {
    is_valid(line)
      and if sample_on(line) is some(sample) { may_come_next(earlier, lines[..i], sample.0) }
  }
}

// Each line is well formed, and none steps back over more than `repeats` positions. With 0, each
// position is above all those before it.
pub spec fn is_recording(lines: [List<u8>], repeats: Int) -> Bool {
  every i, line in lines {
    is_valid(line)
      and if sample_on(line) is some(sample) { are_below(lines[..i], sample.0 + repeats) }
  }
}

// The blocks have the first value for each position that's new after `earlier`, and nothing else.
pub spec fn Parsed.is_from(self, earlier: Recent, lines: [List<u8>]) -> Bool {
  are_ascending(@blocks) and every position: Int, value: Int {
    has_sample(@blocks, position, value)
      == (position >= earlier.end and first_value(lines, position) == value)
  }
}

pub spec fn Parsed.stands_alone(self, repeats: Length, lines: [List<u8>]) -> Bool {
  may_follow(Recent.new(repeats), lines) and @is_from(Recent.new(repeats), lines)
}

// `earlier` has the positions of the samples that come before the excerpt.
pub fn Excerpt.parse(self, earlier: Recent) -> Parsed {
  spec lines = @text.line_list()
  claim succeeds == may_follow(earlier, lines)
  claim if succeeds { result.is_from(earlier, lines) }

  var parsed = Parsed {}, next_position = earlier.end
  for offset, line in @text.lines() {
    invariant may_follow(earlier, lines[..offset]) and are_below(lines[..offset], next_position)
    invariant next_position >= earlier.end
    invariant next_position == earlier.end or has_line_at(lines[..offset], next_position - 1)
    invariant if parsed.blocks.last() is some(last) {
      next_position == last.start + last.values.size
    }

    invariant parsed.is_from(earlier, lines[..offset])

    proof one_more_line(earlier, lines, offset)
    line_number = @first_line + offset
    (position, value) = parse_line(line, line_number) else continue
    if position < next_position {
      prove if first_value(lines[..offset], position) is some(first) and position >= earlier.end {
        has_sample(parsed.blocks, position, first)
      }

      prove if position < earlier.end and has_line_at(lines[..offset], position) {
        earlier.has(position)
      } by {
        repeats_were_recorded(earlier, lines[..offset], position)
      }

      if position < next_position - earlier.repeats {
        fail BadLine { line_number, problem: :out_of_order }
      }

      // Skipping the only line for a position would lose a sample.
      if not earlier.was_recorded(position) and not parsed.has(position) {
        fail BadLine { line_number, problem: :not_a_repeat }
      }

      parsed.skipped += 1
      continue
    }

    if parsed.blocks.is_empty() or position > next_position {
      parsed.blocks.push(Block { start: position, values: [] })
    }

    parsed.blocks[parsed.blocks.size - 1].values.push(value)
    next_position = position + 1
  }

  parsed
}

fn Parsed.has(self, position: Int) -> Bool {
  proved require are_ascending(@blocks)
  claim result == any value: Int { has_sample(@blocks, position, value) }

  at = @blocks.partition_point(block => block.end() <= position)
  prove if @blocks.get(at) is some(block) and block.start <= position {
    has_sample(@blocks, position, block.values[position - block.start])
  }

  @blocks.get(at) is some(block) and block.start <= position
}

// `end` is the position just past the last sample of the earlier excerpts.
pub fn Parsed.follows(self, end: Int) -> Bool { (@blocks.first()?.start else end) >= end }

// `line` is what follows the last line feed that was found, in a search of up to `max_bytes`. Only
// a short line that's blank or a comment may end the recording, since nothing shows whether a
// sample there is whole.
pub fn check_unfinished(line: [u8], line_number: Int, max_bytes: Int) {
  claim succeeds == (line.size < max_bytes and is_blank_or_comment(line))

  if line.size >= max_bytes { fail BadLine { line_number, problem: :too_long } }
  if line.trim().first() is some(first) and first != '#' {
    fail BadLine { line_number, problem: :cut_short }
  }
}

// Returns the position and the value, or none for a blank line or a comment.
fn parse_line(line: [u8], line_number: Int) -> (Position, Int)? {
  claim if succeeds { result == sample_on(line) }
  claim succeeds == is_valid(line)

  text = line.trim()
  if text.is_empty() or text[0] == '#' { return none }
  not_a_sample = BadLine { line_number, problem: :not_a_sample }
  split = text.find_in(separator) else fail not_a_sample
  position = text[..split].to_int() else fail not_a_sample
  value = text[split..].trim().to_int() else fail not_a_sample
  if not (-position_limit < position < position_limit) {
    fail BadLine { line_number, problem: :far_position }
  }

  (position, value)
}
