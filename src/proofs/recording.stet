// What a recording's lines say, when more lines are put after them.
part of recording

proof fn one_more_line(earlier: Recent, lines: [List<u8>], at: Int) {
  require 0 <= at < lines.size

  spec done = lines[..at]
  spec sample = sample_on(lines[at])

  claim may_follow(earlier, lines[..at + 1])
    == (may_follow(earlier, done)
      and is_valid(lines[at])
      and if sample is some((position, _)) { may_come_next(earlier, done, position) })
  claim if may_follow(earlier, lines) { may_follow(earlier, lines[..at + 1]) }
  claim every position: Int {
    first_value(lines[..at + 1], position)
      == if not has_line_at(done, position) and sample is some(found) and found.0 == position {
        some(found.1)
      } else {
        first_value(done, position)
      }
  }
}

pub proof fn first_value_joins(before: [List<u8>], after: [List<u8>], position: Int) {
  claim first_value(before + after, position)
    == (first_value(before, position) else first_value(after, position))

  if after.size > 0 { first_value_joins(before, after[..after.size - 1], position) }
}

pub proof fn steps_join(before: [List<u8>], earlier: Recent, lines: [List<u8>]) {
  require is_recording(before, earlier.repeats) and are_below(before, earlier.end)
  require may_follow(earlier, lines)
  claim is_recording(before + lines, earlier.repeats)
}

// A line that steps back before the excerpt has a position that was recorded.
pub proof fn repeats_were_recorded(earlier: Recent, lines: [List<u8>], position: Int) {
  require may_follow(earlier, lines)
  claim if position < earlier.end and has_line_at(lines, position) { earlier.has(position) }

  if lines.size > 0 {
    repeats_were_recorded(earlier, lines[..lines.size - 1], position)
  }
}

// An excerpt that doesn't step back into earlier ones needn't be parsed again.
pub proof fn parsing_alone_is_enough(parsed: Parsed, earlier: Recent, lines: [List<u8>]) {
  require parsed.stands_alone(earlier.repeats, lines)
  require parsed.follows(earlier.end)

  claim may_follow(earlier, lines) and parsed.is_from(earlier, lines)

  prove every line in lines {
    if sample_on(line) is some(sample) { sample.0 >= earlier.end }
  } by {
    if sample_on(line) is some(sample) {
      prove first_value(lines, sample.0) is some(value)
        and has_sample(parsed.blocks, sample.0, value)
    }
  }
}
