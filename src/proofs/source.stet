// Reading a text an excerpt at a time gives the same lines and samples as reading it whole.
part of source

proof fn lines_split(contents: [u8], from: Int, to: Int) {
  claim if 0 <= from <= to <= contents.size and is_between_lines(contents, from) {
    contents[..to].line_list() == contents[..from].line_list() + contents[from..to].line_list()
  }

  if 0 <= from <= to <= contents.size and is_between_lines(contents, from) {
    prove contents[..to] == contents[..from] + contents[from..to]
  }
}

proof fn excerpt_joins(source: Source, parsed: Parsed, lines: [List<u8>]) {
  require recording.may_follow(source.recent, lines) and parsed.is_from(source.recent, lines)
  claim recording.is_recording(source.lines + lines, source.recent.repeats)
  claim has_first_values(source.blocks_read + parsed.blocks, source.lines + lines)

  prove every position: Int {
    recording.has_line_at(source.lines, position) == source.cutter.was_recorded(position)
  } by {
    read_if_recorded(source, position)
    prove if first_value(source.lines, position) is some(value) { source.has_read(position, value) }
  }

  prove every line in source.lines {
    if recording.sample_on(line) is some(sample) {
      recording.has_line_at(source.lines, sample.0) and source.cutter.was_recorded(sample.0)
    }
  }

  recording.steps_join(source.lines, source.recent, lines)
  prove every position: Int, value: Int {
    has_sample(source.blocks_read + parsed.blocks, position, value)
      == (first_value(source.lines + lines, position) == value)
  } by {
    recording.first_value_joins(source.lines, lines, position)
    recording.repeats_were_recorded(source.recent, lines, position)
  }
}

proof fn read_if_recorded(source: Source, position: Int) {
  claim source.cutter.was_recorded(position) == any value: Int { source.has_read(position, value) }

  prove every block in source.blocks_read {
    if block.start <= position < block.end() {
      source.has_read(position, block.values[position - block.start])
    }
  }
}
