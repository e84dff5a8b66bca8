// Reads a recording a stretch at a time, and holds just the samples that may still be fed to a
// filter.
import io
import streams
import ./recording { Block, Parser }
import ./stretches { Cutter, Lengths, Span, Stretch }

// Keeps a file that isn't text from being read into memory whole.
const max_line_bytes = 1 << 20

pub type Source {
  input: io.Reader,
  lines: streams.LineReader = streams.LineReader.new_batching(max_line_bytes),
  parser: Parser = Parser.new(),
  cutter: Cutter,
  blocks: Deque<Block> = Deque(),
}

pub fn Source.new(take input: io.Reader, lengths: Lengths) -> Source {
  Source { input, cutter: Cutter.new(lengths) }
}

// Returns none after the last stretch.
pub fn Source.next_stretch(edit self) -> Stretch? {
  loop {
    if @cutter.next() is some(stretch) { return stretch }
    if @cutter.has_ended { return none }
    @read_more()
  }
}

fn Source.read_more(edit self) {
  if not @lines.next(() => @input.next()) {
    @cutter.end_recording()
    return
  }

  for block in @parser.parse(@lines.line_with_ending()) {
    @cutter.add(Span { start: block.start, end: block.end() })
    @blocks.push_back(block)
  }
}

// Returns the samples at `span`, which has to be in a stretch's reach, and not forgotten.
pub fn Source.values(self, span: Span) -> List<Int> {
  var values = List<Int>()
  values.reserve(span.size())
  for block in @blocks {
    if block.start >= span.end { break }
    if block.end() <= span.start { continue }
    from = max(span.start, block.start) - block.start
    to = min(span.end, block.end()) - block.start
    values.extend(block.values[from..to])
  }

  if values.size != span.size() { panic("a stretch reaches a sample that isn't held") }
  values
}

pub fn Source.forget_before(edit self, position: Int) {
  while @blocks.first() is some(block) and block.end() <= position { @blocks.pop_front() }
}
