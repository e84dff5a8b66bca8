// Reads a recording a stretch at a time, and holds just the samples that may still be fed to a
// filter.
part proofs/source

import cores
import io
import ./mirror
import ./positions { Block, Length, Span, position_limit }
import ./recent { Recent }
import ./recording { Excerpt, Parsed, are_ascending, first_value, has_sample }
import ./stretches { Cutter, Feed, Lengths, Stretch }

pub type Count = Size where it > 0

// How much is read at a time. Tests make it small, so that a short recording takes many reads.
pub data ReadSize {
  // Each read is shared among the cores, an excerpt at a time.
  excerpts: Count = 32,
  // A line has to fit in an excerpt, so a file that isn't text can't fill the memory.
  bytes_per_excerpt: Count = 256 << 10,
}

pub type Source {
  reader: io.Reader,
  read_size: ReadSize,
  lines_read: Int = 0,
  pub readonly repeats_skipped: Int = 0,
  pub readonly recent: Recent,
  pub readonly cutter: Cutter,
  blocks: Deque<Block> = Deque(),
  // Every block that was read, including those that are forgotten.
  blocks_read: ProofOnly<List<Block>> = proof_only([]),
  // Every whole line that was parsed, including those that were skipped.
  lines: ProofOnly<List<List<u8>>> = proof_only([]),
  // No sample from this position on has been forgotten.
  pub readonly held_from: ProofOnly<Int> = proof_only(-position_limit),
}
  claim are_ascending(@blocks_read) and every block in @blocks_read { block.end() <= @cutter.end }
  claim @blocks.size <= @blocks_read.size
    and @blocks.items() == @blocks_read[@blocks_read.size - @blocks.size..]
  claim every block in @blocks_read[..@blocks_read.size - @blocks.size] {
    block.end() <= @held_from
  }
  // The stretches are cut from just the positions that were read.
  claim every position: Int {
    @cutter.was_recorded(position)
      == any block in @blocks_read { block.start <= position < block.end() }
  }
  // Each position that's on a line was read, with its first line's value, and nothing else was.
  claim recording.is_recording(@lines, @recent.repeats)
  claim has_first_values(@blocks_read, @lines)
  // Only positions that were read are remembered, and so are all that may be stepped back to.
  claim @recent.end == @cutter.end and every position: Int {
    if @recent.has(position) or position >= @recent.start() {
      @recent.has(position) == @cutter.was_recorded(position)
    }
  }
  claim every method { @recent.repeats == old @recent.repeats }

spec fn has_first_values(blocks: [Block], lines: [List<u8>]) -> Bool {
  every position: Int, value: Int {
    has_sample(blocks, position, value) == (first_value(lines, position) == value)
  }
}

pub spec fn Source.has_read(self, position: Int, value: Int) -> Bool {
  has_sample(@blocks_read, position, value)
}

// Every read so far has agreed with `contents`, which is then the recording's text.
spec fn Source.is_reading(self, contents: [u8]) -> Bool {
  io.holds(@reader.name, contents) and contents.size <= @reader.end
}

spec fn is_between_lines(contents: [u8], at: Int) -> Bool {
  at == 0 or contents.get(at - 1) == '\n'
}

// The lines that the samples were read from are just those of `contents` that the reader has
// passed, each of which has its line feed. The recording ends only where all that's left is one
// line that has none, and is blank or a comment.
spec fn Source.matches(self, contents: [u8]) -> Bool {
  at = @reader.position()
  0 <= at <= contents.size
    and is_between_lines(contents, at)
    and (not @cutter.has_ended
      or (not contents[at..].has('\n') and recording.is_blank_or_comment(contents[at..])))
    and @lines == contents[..at].line_list()
}

// Every position in `span` was recorded, and none has been forgotten.
pub spec fn Source.holds(self, span: Span) -> Bool {
  @held_from <= span.start
    and every position in span.start..span.end { @cutter.was_recorded(position) }
}

// `values` are the samples of `part` and their mirror images, at the positions from `start` on.
pub spec fn Source.shows(self, part: Span, start: Int, values: [Int]) -> Bool {
  every i, value in values { @has_read(mirror.original(part, start + i), value) }
}

pub spec fn Source.is_new(self) -> Bool {
  @cutter.stretches.is_empty() and @held_from == -position_limit
}

pub fn Source.new(
  take reader: io.Reader,
  read_size: ReadSize,
  lengths: Lengths,
  repeats: Length,
) -> Source {
  claim result.is_new() and result.cutter.lengths == lengths and result.recent.repeats == repeats
  claim every contents: List<u8> {
    if (old reader).position() == 0 { result.matches(contents) }
  }

  Source { reader, read_size, recent: Recent.new(repeats), cutter: Cutter.new(lengths) }
}

// Returns none after the last stretch.
pub fn Source.next_stretch(edit self) -> Stretch? {
  claim @held_from == old @held_from
  claim @cutter.stretches
    == if succeeds and result is some(stretch) {
      old @cutter.stretches + [stretch]
    } else {
      old @cutter.stretches
    }

  claim if succeeds and result is none { @cutter.is_finished() }

  // No line of the recording is lost or changed, and no value is taken from one that has no line
  // feed, wherever a read happens to end.
  claim never uses files except [files.read]
  claim every contents: List<u8> {
    if succeeds and @is_reading(contents) and (old self).matches(contents) { @matches(contents) }
  }

  loop {
    if @cutter.next() is some(stretch) { return stretch }
    if @cutter.has_ended { return none }
    @read_more()
  }
}

fn Source.read_more(edit self) {
  claim @reader.name == old @reader.name and @reader.end == old @reader.end
  claim every contents: List<u8> {
    if succeeds and @is_reading(contents) and (old self).matches(contents) { @matches(contents) }
  }

  claim @held_from == old @held_from and @cutter.stretches == old @cutter.stretches

  excerpts = @read_excerpts()
  @add_all(excerpts)

  // What's left is checked last, so that an earlier bad line is what's reported.
  if excerpts.size < @read_size.excerpts {
    recording.check_unfinished(@reader.buffered(), @lines_read + 1, @read_size.bytes_per_excerpt)
    @cutter.end_recording()
  }
}

fn Source.add_all(edit self, excerpts: [Excerpt]) {
  claim if succeeds { @lines == old @lines + lines_of(excerpts) }
  claim @held_from == old @held_from and @cutter.stretches == old @cutter.stretches

  // Each excerpt is parsed as if it began the recording, so that several cores can do it. The few
  // that step back into earlier ones, or have a bad line, are parsed again in their turn.
  repeats = @recent.repeats
  for done, alone in take cores.map(excerpts, excerpt => parse_alone(excerpt, repeats)) {
    invariant @lines == old @lines + lines_of(excerpts[..done])

    @add(excerpts[done], alone)
  }
}

// Returns none if a line seems bad. Only the earlier excerpts can tell which is the first that is.
fn parse_alone(excerpt: Excerpt, repeats: Length) -> Parsed? {
  claim if result is some(parsed) { parsed.stands_alone(repeats, excerpt.text.line_list()) }

  excerpt.parse(Recent.new(repeats)) catch _ { return none }
}

spec fn lines_of(excerpts: [Excerpt]) -> [List<u8>] {
  excerpts.flat_map(excerpt => excerpt.text.line_list())
}

// `alone` is what `parse_alone` made of the excerpt.
fn Source.add(edit self, excerpt: Excerpt, take alone: Parsed?) {
  spec lines = excerpt.text.line_list()
  proved require if alone is some(parsed) { parsed.stands_alone(@recent.repeats, lines) }
  claim if succeeds { @lines == old @lines + lines }
  claim @held_from == old @held_from and @cutter.stretches == old @cutter.stretches

  parsed = if take alone is some(whole) and whole.follows(@recent.end) {
    proof recording.parsing_alone_is_enough(whole, @recent, lines)
    whole
  } else {
    excerpt.parse(@recent)
  }

  proof excerpt_joins(self, parsed, lines)
  @repeats_skipped += parsed.skipped
  for block in take parsed.blocks {
    span = Span { start: block.start, end: block.end() }
    @recent.add(span)
    @cutter.add(span)
    @blocks_read = proof_only(@blocks_read + [block])
    @blocks.push_back(block)
  }

  @lines = proof_only(@lines + lines)
}

// Makes one read. It only has fewer excerpts than were asked for if the next line has no end in
// sight.
fn Source.read_excerpts(edit self) -> List<Excerpt> {
  var excerpts = List<Excerpt>()
  while excerpts.size < @read_size.excerpts and @read_excerpt() is some(excerpt) {
    invariant @reader.name == old @reader.name and @reader.end == old @reader.end
    invariant every contents: List<u8> {
      if @is_reading(contents) and (old self).matches(contents) {
        spec from = (old @reader).position()
        spec to = @reader.position()
        from <= to <= contents.size
          and is_between_lines(contents, to)
          and contents[..to].line_list() == contents[..from].line_list() + lines_of(excerpts)
      }
    }

    prove every contents: List<u8> {
      spec to = @reader.position()
      spec from = to - excerpt.text.size
      if 0 <= from and to <= contents.size and is_between_lines(contents, from) {
        contents[..to].line_list() == contents[..from].line_list() + contents[from..to].line_list()
      }
    } by {
      lines_split(contents, @reader.position() - excerpt.text.size, @reader.position())
    }

    excerpts.push(excerpt)
  }

  excerpts
}

// Returns none if the next line doesn't end within an excerpt. The reader's buffer then has an
// excerpt's worth of it, or else all that's left.
fn Source.read_excerpt(edit self) -> Excerpt? {
  claim @reader.name == old @reader.name and @reader.end == old @reader.end

  // The excerpt is whole lines, and begins where the last one ended.
  claim every contents: List<u8> {
    spec from = (old @reader).position()
    spec to = @reader.position()
    if succeeds and @is_reading(contents) and 0 <= from <= contents.size {
      from <= to <= contents.size
        and if result is some(excerpt) {
          excerpt.text == contents[from..to] and is_between_lines(contents, to)
        } else {
          from == to
            and if @reader.buffered().size < @read_size.bytes_per_excerpt {
              @reader.buffered() == contents[to..] and not contents[to..].has('\n')
            }
        }
    }
  }

  available = min(@reader.fill(@read_size.bytes_per_excerpt), @read_size.bytes_per_excerpt)
  line_feed = @reader.buffered()[..available].find_last('\n') else return none
  size = line_feed + 1
  excerpt = Excerpt { first_line: @lines_read + 1, text: @reader.buffered()[..size] }
  @reader.skip(size)
  @lines_read += excerpt.text.count(byte => byte == '\n')
  excerpt
}

// Returns the samples for `feed`, which belongs to a stretch that has this `reach`.
pub fn Source.samples_for(self, feed: Feed, reach: Span) -> List<Int> {
  proved require @holds(reach)
  proved require reach.start <= feed.recorded.start and feed.recorded.end <= reach.end
  claim result.size == feed.size()
  claim every part: Span {
    if mirror.is_enough(reach, part, feed) { @shows(part, feed.start(), result) }
  }

  if feed.mirrored_count() == 0 { return @values(feed.recorded) }
  originals = mirror.originals(reach, feed)

  // A part can be mirrored before its end has been read, and after its start has been forgotten.
  prove every part: Span, position: Int {
    if mirror.is_enough(reach, part, feed) and feed.start() <= position < feed.end() {
      mirror.original(originals, position) == mirror.original(part, position)
    }
  }

  mirror.extend(originals, @values(originals), feed)
}

// Returns the samples at `span`.
fn Source.values(self, span: Span) -> List<Int> {
  proved require @holds(span)
  claim result.size == span.size()
  claim every i, value in result { @has_read(span.start + i, value) }

  var values = List<Int>()
  values.reserve(span.size())
  for at, block in @blocks {
    invariant values.size <= span.size()
    invariant every i, value in values { @has_read(span.start + i, value) }
    invariant every done in @blocks.items()[..at] {
      min(done.end(), span.end) <= span.start + values.size
    }

    invariant values.size == 0 or (at > 0 and span.start + values.size <= @blocks[at - 1].end())

    if block.start >= span.end { break }
    if block.end() <= span.start { continue }
    from = max(span.start, block.start) - block.start
    to = min(span.end, block.end()) - block.start
    values.extend(block.values[from..to])
  }

  values
}

pub fn Source.forget_before(edit self, position: Int) {
  claim @held_from == max(old @held_from, position) and @blocks_read == old @blocks_read
  claim @cutter == old @cutter

  @held_from = proof_only(max(@held_from, position))
  while @blocks.first() is some(block) and block.end() <= position { @blocks.pop_front() }
}
