// Reads a recording a stretch at a time, and holds just the samples that may still be fed to a
// filter.
import cores
import io
import streams
import ./recording { Block, Excerpt, position_limit }
import ./stretches { Cutter, Lengths, Span, Stretch }

// Keeps a file that isn't text from being read into memory whole.
const max_line_bytes = 1 << 20

// Each read is shared among the cores, an excerpt at a time.
const bytes_per_read = 8 << 20
const bytes_per_excerpt = 256 << 10

pub type Source {
  input: io.Reader,
  lines: streams.LineReader = streams.LineReader.new_batching(max_line_bytes, bytes_per_excerpt),
  // The position just past the latest sample.
  end: Int = -position_limit,
  cutter: Cutter,
  blocks: Deque<Block> = Deque(),
}

pub fn Source.new(take input: io.Reader, lengths: Lengths) -> Source {
  Source { input, cutter: Cutter.new(lengths) }
}

// Returns none after the last stretch.
pub fn Source.next_stretch(edit self) -> Stretch? {
  loop {
    if @cutter.next() is some(stretch) { return stretch }
    if @cutter.has_ended { return none }
    @read_more()
  }
}

fn Source.read_more(edit self) {
  var excerpts = List<Excerpt>(), bytes = 0, has_more = true
  while has_more and bytes < bytes_per_read {
    first_line = @lines.number + 1
    has_more = @lines.next(() => @input.next())
    if has_more {
      text = @lines.take_line_with_ending()
      bytes += text.size
      excerpts.push(Excerpt { first_line, text })
    }
  }

  for parsed in take cores.map(excerpts, excerpt => excerpt.parse()) {
    parsed.check_follows(@end)
    for block in take parsed.blocks {
      @end = block.end()
      @cutter.add(Span { start: block.start, end: @end })
      @blocks.push_back(block)
    }
  }

  if not has_more { @cutter.end_recording() }
}

// Returns the samples at `span`, which has to be in a stretch's reach, and not forgotten.
pub fn Source.values(self, span: Span) -> List<Int> {
  var values = List<Int>()
  values.reserve(span.size())
  for block in @blocks {
    if block.start >= span.end { break }
    if block.end() <= span.start { continue }
    from = max(span.start, block.start) - block.start
    to = min(span.end, block.end()) - block.start
    values.extend(block.values[from..to])
  }

  if values.size != span.size() { panic("a stretch reaches a sample that isn't held") }
  values
}

pub fn Source.forget_before(edit self, position: Int) {
  while @blocks.first() is some(block) and block.end() <= position { @blocks.pop_front() }
}
