// The list of gaps and unsettled seams, and the summary of a run.
import ./stitcher { Piece }

pub type Report {
  // The position just past the latest piece.
  pub readonly end: Int? = none,
  samples: Int = 0,
  gaps: Int = 0,
  accepted_seams: Int = 0,
  pub readonly unsettled_seams: Int = 0,
  longest_accepted_run_up: Int = 0,
}

pub fn Report.new() -> Report { Report {} }

// The list's line for the positions from `first` to `last`, if there are any.
pub spec fn gap_line(first: Int, last: Int) -> [u8] {
  if first <= last { "gap {first} {last}\n".bytes } else { [] }
}

pub spec fn seam_line(piece: Piece) -> [u8] {
  :unsettled(run_up, difference) = piece.seam else return []
  "unsettled {piece.block.start} difference {difference} run-up {run_up}\n".bytes
}

// Counts the next piece, and returns the list's lines about how it joins the one before it.
pub fn Report.note(edit self, piece: Piece) -> Text {
  // Whatever positions the result skips are listed, and so is an unsettled seam. Nothing else is.
  claim result.bytes
    == gap_line(old @end else piece.block.start, piece.block.start - 1) + seam_line(piece)
  claim @end == piece.block.start + piece.block.values.size
  claim @unsettled_seams == old @unsettled_seams + Int(piece.seam is :unsettled(_, _))

  start = piece.block.start
  var lines = ""
  if @end is some(end) and end < start {
    @gaps += 1
    lines.add("gap {end} {start - 1}\n")
  }

  match piece.seam {
    :no_seam => {}
    :accepted(run_up) => {
      @accepted_seams += 1
      @longest_accepted_run_up = max(@longest_accepted_run_up, run_up)
    }
    :unsettled(run_up, difference) => {
      @unsettled_seams += 1
      lines.add("unsettled {start} difference {difference} run-up {run_up}\n")
    }
  }

  @samples += piece.block.values.size
  @end = piece.block.end()
  lines
}

pub fn Report.summary(self) -> Text {
  var accepted = "{@accepted_seams.with_noun("seam", "seams")} accepted"
  if @accepted_seams > 0 { accepted.add(" (longest run-up {@longest_accepted_run_up})") }
  samples = @samples.with_noun("sample", "samples")
  "{samples}, {@gaps.with_noun("gap", "gaps")}, {accepted}, {@unsettled_seams} unsettled"
}
