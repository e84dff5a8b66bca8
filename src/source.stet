// Reads a recording a stretch at a time, and holds just the samples that may still be fed to a
// filter.
import cores
import io
import ./recording { BadLine, Block, Excerpt }
import ./stretches { Cutter, Lengths, Span, Stretch }

// Each read is shared among the cores, an excerpt at a time.
const excerpts_per_read = 32

// A line has to fit in an excerpt, so a file that isn't text can't fill the memory.
const bytes_per_excerpt = 256 << 10

pub type Source {
  input: io.Reader,
  lines_read: Int = 0,
  cutter: Cutter,
  blocks: Deque<Block> = Deque(),
}

pub fn Source.new(take input: io.Reader, lengths: Lengths) -> Source {
  Source { input, cutter: Cutter.new(lengths) }
}

// Returns none after the last stretch.
pub fn Source.next_stretch(edit self) -> Stretch? {
  loop {
    if @cutter.next() is some(stretch) { return stretch }
    if @cutter.has_ended { return none }
    @read_more()
  }
}

fn Source.read_more(edit self) {
  var excerpts = List<Excerpt>()
  while excerpts.size < excerpts_per_read and @read_excerpt() is some(excerpt) {
    excerpts.push(excerpt)
  }

  for parsed in take cores.map(excerpts, excerpt => excerpt.parse()) {
    parsed.check_follows(@cutter.end)
    for block in take parsed.blocks {
      @cutter.add(Span { start: block.start, end: block.end() })
      @blocks.push_back(block)
    }
  }

  if excerpts.size < excerpts_per_read { @cutter.end_recording() }
}

// Returns none at the end of the input.
fn Source.read_excerpt(edit self) -> Excerpt? {
  first_line = @lines_read + 1
  var size = @input.fill(bytes_per_excerpt)
  if size == 0 { return none }
  if size >= bytes_per_excerpt {
    line_feed = @input.buffered()[..bytes_per_excerpt].find_last('\n')
    size = 1 + (line_feed else fail BadLine { line_number: first_line, problem: :too_long })
  }

  excerpt = Excerpt { first_line, text: @input.buffered()[..size] }
  @input.skip(size)
  @lines_read += excerpt.text.count(byte => byte == '\n')
  excerpt
}

// Returns the samples at `span`, which has to be in a stretch's reach, and not forgotten.
pub fn Source.values(self, span: Span) -> List<Int> {
  var values = List<Int>()
  values.reserve(span.size())
  for block in @blocks {
    if block.start >= span.end { break }
    if block.end() <= span.start { continue }
    from = max(span.start, block.start) - block.start
    to = min(span.end, block.end()) - block.start
    values.extend(block.values[from..to])
  }

  if values.size != span.size() { panic("a stretch reaches a sample that isn't held") }
  values
}

pub fn Source.forget_before(edit self, position: Int) {
  while @blocks.first() is some(block) and block.end() <= position { @blocks.pop_front() }
}
