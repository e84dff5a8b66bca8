// The list of gaps and of unsettled seams and starts, and the summary of a run.
import ./stitcher { Judgment, Piece }
import ./stretches { Edge }

// Counts either the seams or the starts.
type Tally { accepted: Int = 0, longest_accepted_run_up: Int = 0, unsettled: Int = 0 }

fn Tally.count(edit self, judgment: Judgment) {
  match judgment.decision {
    :accepted => {
      @accepted += 1
      @longest_accepted_run_up = max(@longest_accepted_run_up, judgment.run_up)
    }
    :unsettled(_) => @unsettled += 1
  }
}

fn Tally.summary(self, singular: Str, plural: Str) -> Text {
  var accepted = "{@accepted.with_noun(singular, plural)} accepted"
  if @accepted > 0 { accepted.add(" (longest run-up {@longest_accepted_run_up})") }
  "{accepted}, {@unsettled} unsettled"
}

pub type Report {
  // The position just past the latest piece.
  pub readonly end: Int? = none,
  samples: Int = 0,
  gaps: Int = 0,
  seams: Tally = Tally {},
  starts: Tally = Tally {},
  pub repeats_skipped: Int = 0,
}

pub fn Report.new() -> Report { Report {} }

pub fn Report.unsettled_count(self) -> Int { @seams.unsettled + @starts.unsettled }

// The list's line for the positions from `first` to `last`, if there are any.
pub spec fn gap_line(first: Int, last: Int) -> [u8] {
  if first <= last { "gap {first} {last}\n".bytes } else { [] }
}

// The list's line for the piece's seam or start, if that's unsettled.
pub spec fn unsettled_line(piece: Piece) -> [u8] {
  judgment = piece.judgment else return []
  :unsettled(difference) = judgment.decision else return []
  (start, run_up) = (piece.block.start, judgment.run_up)
  match judgment.edge {
    :seam => "unsettled {start} difference {difference} run-up {run_up}\n".bytes
    :start => "unsettled-start {start} difference {difference} run-up {run_up}\n".bytes
  }
}

spec fn is_unsettled(piece: Piece, edge: Edge) -> Bool {
  piece.judgment is some(judgment) and judgment.edge == edge and judgment.decision is :unsettled(_)
}

// Counts the next piece, and returns the list's lines about how it joins the one before it.
pub fn Report.note(edit self, piece: Piece) -> Text {
  // Whatever positions the result skips are listed, and so is an unsettled seam or start. Nothing
  // else is.
  claim result.bytes
    == gap_line(old @end else piece.block.start, piece.block.start - 1) + unsettled_line(piece)
  claim @end == piece.block.start + piece.block.values.size
  claim @seams.unsettled == old @seams.unsettled + Int(is_unsettled(piece, :seam))
  claim @starts.unsettled == old @starts.unsettled + Int(is_unsettled(piece, :start))

  start = piece.block.start
  var lines = ""
  if @end is some(end) and end < start {
    @gaps += 1
    lines.add("gap {end} {start - 1}\n")
  }

  if piece.judgment is some(judgment) {
    edit tally = if judgment.edge is :seam { @seams } else { @starts }
    tally.count(judgment)
    if judgment.decision is :unsettled(difference) {
      word = if judgment.edge is :seam { "unsettled" } else { "unsettled-start" }
      lines.add("{word} {start} difference {difference} run-up {judgment.run_up}\n")
    }
  }

  @samples += piece.block.values.size
  @end = piece.block.end()
  lines
}

pub fn Report.summary(self, with_starts: Bool, with_repeats: Bool) -> Text {
  samples = @samples.with_noun("sample", "samples")
  var summary = "{samples}, {@gaps.with_noun("gap", "gaps")}, {@seams.summary("seam", "seams")}"
  if with_starts { summary.add("; {@starts.summary("start", "starts")}") }
  if with_repeats {
    summary.add("; {@repeats_skipped.with_noun("repeat", "repeats")} skipped")
  }

  summary
}
