// Cuts a recording into stretches. It sees only which positions were recorded, and not their
// values. A part is all of the recording between two gaps or ends, and each stretch is inside one.
import ./positions { Length, Position, PositiveLength, Span, position_limit }

// What one filter process is fed: `before` mirrored samples, the `recorded` ones, and then `after`
// mirrored ones.
pub data Feed { before: Length = 0, recorded: Span, after: Length = 0 }

// Mirrored samples are numbered on from the recorded ones, so these may not be Positions.
pub fn Feed.start(self) -> Int { @recorded.start - @before }
pub fn Feed.end(self) -> Int { @recorded.end + @after }

pub fn Feed.size(self) -> Int { @end() - @start() }
pub fn Feed.mirrored_count(self) -> Int { @before + @after }

pub data Lengths {
  stretch: PositiveLength,
  max_run_up: PositiveLength,
  overlap: PositiveLength,
  look_ahead: Length,
  // Run-ups and look-aheads go on in mirrored samples, where a gap would cut them short.
  mirror: Bool = false,
}

// How far before a stretch its samples may come from. A mirrored look-ahead turns back.
fn Lengths.reach_back(self) -> Length {
  if @mirror { max(@max_run_up, @look_ahead) } else { @max_run_up }
}

// How many of a part's first samples it takes to mirror the longest run-up.
fn Lengths.needed_to_mirror(self) -> Int {
  if @mirror { @max_run_up + 1 } else { 0 }
}

// A stretch supplies the results for `own`. Its filter is fed more than that:
//
//     | run-up | own | overlap | look-ahead |
//
// The overlap is the start of the next stretch, and is where the two are compared. The results for
// the run-up and the look-ahead are dropped.
pub type Stretch {
  pub readonly own: Span,
  pub readonly overlap: Span,
  // The recorded samples that the filter may be fed, as they are or mirrored.
  pub readonly reach: Span,
  pub readonly longest_run_up: Length,
  pub readonly look_ahead: Length,
  // How many of its first samples are compared with a check run. Only a mirrored start has any.
  pub readonly check_size: Length = 0,
}
  claim @own.start + @check_size <= @overlap.end and not (@has_seam() and @has_check())
  claim @reach.start <= @own.start < @own.end == @overlap.start and @overlap.end <= @reach.end

// A stretch has a seam with the one before it, unless it begins the recording or follows a gap.
pub fn Stretch.has_seam(self) -> Bool { @reach.start < @own.start }
pub fn Stretch.has_check(self) -> Bool { @check_size > 0 }

// What's judged where a stretch begins: its seam with the one before it, or the start of its part.
pub type Edge = seam | start

// Returns none for a start that isn't mirrored, which has nothing to be compared with.
pub fn Stretch.edge(self) -> Edge? {
  claim (result == :seam) == @has_seam() and (result == :start) == @has_check()

  if @has_seam() { :seam } else if @has_check() { :start } else { none }
}

// Returns the positions whose results are kept: the stretch's own, and then its overlap.
pub fn Stretch.kept(self) -> Span { Span { start: @own.start, end: @overlap.end } }

// Returns what the filter is fed.
pub fn Stretch.feed(self, run_up: Length) -> Feed {
  require run_up <= @longest_run_up
  claim result.start() == @own.start - run_up and result.end() == @overlap.end + @look_ahead
  claim @reach.start <= result.recorded.start and result.recorded.end <= @reach.end

  @feed_between(@own.start - run_up, @overlap.end + @look_ahead)
}

// Returns what's fed to the check run for a try with this run-up.
pub fn Stretch.check_feed(self, run_up: Length) -> Feed? {
  claim (result is not none) == @has_check()
  claim if result is some(feed) {
    feed.start() == @own.start - run_up / 2 and feed.end() == @own.start + @check_size + @look_ahead
  }

  if not @has_check() { return none }
  @feed_between(@own.start - run_up / 2, @own.start + @check_size + @look_ahead)
}

// Whatever lies beyond the reach is mirrored.
fn Stretch.feed_between(self, from: Int, to: Int) -> Feed {
  recorded = Span { start: max(from, @reach.start), end: min(to, @reach.end) }
  Feed { before: recorded.start - from, recorded, after: to - recorded.end }
}

// Returns the stretch that begins at `start`.
fn cut(part: Span, start: Position, lengths: Lengths) -> Stretch {
  require part.start <= start < part.end
  claim result.own.start == start
  claim part.start <= result.reach.start and result.reach.end <= part.end

  // The run-up and the overlap are shorter than was asked only where the part ends.
  claim result.longest_run_up == lengths.max_run_up or result.reach.start == part.start
  claim result.overlap.size() == lengths.overlap or result.overlap.end == part.end

  // Each seam inside a part has something to compare.
  claim result.has_seam() == (start > part.start)
  claim (result.overlap.size() > 0) == (result.own.end < part.end)

  end = min(start + lengths.stretch, part.end)
  overlap_end = min(end + lengths.overlap, part.end)
  wanted_end = max(overlap_end + lengths.look_ahead, part.start + lengths.needed_to_mirror())
  reach = Span {
    start: max(start - lengths.reach_back(), part.start),
    end: min(wanted_end, part.end),
  }

  has_check = lengths.mirror and start == part.start
  Stretch {
    own: Span { start, end },
    overlap: Span { start: end, end: overlap_end },
    reach,
    longest_run_up: if lengths.mirror { lengths.max_run_up } else { start - reach.start },
    look_ahead: if lengths.mirror { lengths.look_ahead } else { reach.end - overlap_end },
    check_size: if has_check { min(lengths.overlap, part.size()) } else { 0 },
  }
}

// Cuts stretches while the recording is still being read. They don't depend on how much of it
// arrives at a time.
pub type Cutter {
  pub readonly lengths: Lengths,
  // The parts that still have samples to cut. The last one may grow.
  parts: Deque<Span> = Deque(),
  // Every sample before this position is in a stretch.
  pub readonly cut_to: Position = 1 - position_limit,
  // The position just past the latest sample.
  pub readonly end: Position = 1 - position_limit,
  pub readonly has_ended: Bool = false,
  // Every span that was added. Claims go by these, since parts are merged and then dropped.
  added: ProofOnly<List<Span>> = proof_only([]),
  // Every stretch that was cut.
  pub readonly stretches: ProofOnly<List<Stretch>> = proof_only([]),
}
  // No stretch reaches across a gap.
  claim every stretch in @stretches {
    every position in stretch.reach.start..stretch.reach.end { @was_recorded(position) }
  }
  // Wherever two stretches touch there's a seam, with an overlap to compare.
  claim every stretch in @stretches {
    stretch.has_seam() == not @is_missing(stretch.own.start - 1)
      and (stretch.overlap.size() > 0) == not @is_missing(stretch.own.end)
  }
  // Each length is the one that was asked for, unless a gap or an end of the recording cuts it
  // short.
  claim every stretch in @stretches {
    @has_length(stretch.longest_run_up, @lengths.max_run_up, stretch.reach.start - 1)
      and @has_length(stretch.own.size(), @lengths.stretch, stretch.own.end)
      and @has_length(stretch.overlap.size(), @lengths.overlap, stretch.overlap.end)
      and @has_length(stretch.look_ahead, @lengths.look_ahead, stretch.reach.end)
  }
  // With mirroring, no run-up or look-ahead is cut short. Without it, they're all recorded samples.
  claim every stretch in @stretches {
    if @lengths.mirror {
      stretch.longest_run_up == @lengths.max_run_up and stretch.look_ahead == @lengths.look_ahead
    } else {
      stretch.reach.start == stretch.own.start - stretch.longest_run_up
        and stretch.reach.end == stretch.overlap.end + stretch.look_ahead
    }
  }
  // The reach has all that may be mirrored, unless it stops at a gap or an end of the recording.
  claim every stretch in @stretches {
    @has_length(
      stretch.own.start - stretch.reach.start,
      @lengths.reach_back(),
      stretch.reach.start - 1,
    )
      and (@is_missing(stretch.reach.end)
        or (stretch.reach.end >= stretch.overlap.end + stretch.look_ahead
          and stretch.reach.size() >= @lengths.needed_to_mirror()))
  }
  // With mirroring, each part's start is checked, over an overlap or else all of the part.
  claim every stretch in @stretches {
    stretch.has_check() == (@lengths.mirror and not stretch.has_seam())
      and if stretch.has_check() {
        @has_length(stretch.check_size, @lengths.overlap, stretch.own.start + stretch.check_size)
      }
  }
  // The samples that have been cut are each in one stretch. The stretches are in order, and none
  // reaches back further than an earlier one.
  claim every stretch in @stretches { stretch.own.end <= @cut_to }
  claim every position: Int {
    if @was_recorded(position) and position < @cut_to {
      any stretch in @stretches { stretch.own.has(position) }
    }
  }
  claim every j, later in @stretches {
    every earlier in @stretches[..j] {
      earlier.own.end <= later.own.start and earlier.reach.start <= later.reach.start
    }
  }
  // The parts have just the samples that are left.
  claim @cut_to <= @end and every span in @added { span.end <= @end }
  claim every part in @parts {
    @may_be_part(part) and part.start < part.end <= @end and @cut_to < part.end
  }
  claim every i in 0..@parts.size {
    every j in i + 1..@parts.size { @parts[i].end < @parts[j].start }
  }
  claim every position: Int {
    if @is_uncut(position) {
      any part in @parts { part.has(position) }
    }
  }
  // The last part is kept for as long as it may grow.
  claim @has_ended or @added.is_empty() or @parts.last()?.end == @end
  claim every method { @lengths == old @lengths }

pub spec fn Cutter.was_recorded(self, position: Int) -> Bool {
  any span in @added { span.has(position) }
}

pub spec fn Cutter.is_uncut(self, position: Int) -> Bool {
  @was_recorded(position) and position >= @cut_to
}

// The recording has no sample at this position, and that isn't because it hasn't been read yet.
pub spec fn Cutter.is_missing(self, position: Int) -> Bool {
  not @was_recorded(position) and (position < @end or @has_ended)
}

// The recording has ended, and all of it has been cut.
pub spec fn Cutter.is_finished(self) -> Bool {
  @has_ended and every position: Int { not @is_uncut(position) }
}

// `beyond` is the position that a greater length would take next.
pub spec fn Cutter.has_length(self, length: Int, asked: Int, beyond: Int) -> Bool {
  length == asked or (length < asked and @is_missing(beyond))
}

// Nothing that's been read rules out that `span` is a whole part.
pub spec fn Cutter.may_be_part(self, span: Span) -> Bool {
  not @was_recorded(span.start - 1)
    and not @was_recorded(span.end)
    and every position in span.start..span.end { not @is_missing(position) }
}

pub fn Cutter.new(lengths: Lengths) -> Cutter {
  claim result.lengths == lengths and not result.has_ended
  claim every position: Int { not result.was_recorded(position) }

  Cutter { lengths }
}

// Takes the positions of the next samples.
pub fn Cutter.add(edit self, span: Span) {
  require not @has_ended and @end <= span.start < span.end
  claim every position: Int {
    @was_recorded(position) == ((old self).was_recorded(position) or span.has(position))
  }

  claim every position: Int {
    @is_uncut(position) == ((old self).is_uncut(position) or span.has(position))
  }

  // What a stretch took for a gap is never filled later.
  claim every position: Int {
    if (old self).is_missing(position) { @is_missing(position) }
  }

  if edit @parts.last() is some(last) and last.end == span.start {
    last.end = span.end
  } else {
    @parts.push_back(span)
  }

  @end = span.end
  @added = proof_only(@added + [span])
}

pub fn Cutter.end_recording(edit self) { @has_ended = true }

// Returns the next stretch, or none if that needs more of the recording, or if none is left.
pub fn Cutter.next(edit self) -> Stretch? {
  claim @added == old @added
  claim @stretches
    == if result is some(stretch) { old @stretches + [stretch] } else { old @stretches }

  // Each sample belongs to exactly one stretch, and the stretches come in order.
  claim if result is some(stretch) {
    every position: Int {
      (old self).is_uncut(position) == (stretch.own.has(position) or @is_uncut(position))
        and if @is_uncut(position) { position >= stretch.own.end }
    }
  }

  claim if result is none { self == old self }
  claim if result is none and @has_ended { @is_finished() }

  part = try @parts.first()
  start = max(part.start, @cut_to)
  may_grow = @parts.size == 1 and not @has_ended
  wanted = @lengths.stretch + @lengths.overlap + @lengths.look_ahead
  if may_grow and part.end - start < wanted { return none }
  if may_grow and part.size() < @lengths.needed_to_mirror() { return none }

  stretch = cut(part, start, @lengths)
  @stretches = proof_only(@stretches + [stretch])
  @cut_to = stretch.own.end
  if @cut_to == part.end { @parts.pop_front() }
  stretch
}
