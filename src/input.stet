// Opens the recording, and notices if it changes during the run.
import error
import io
import system { Stat }

pub type Input {
  // This is none if standard input has to be read in order.
  file: io.File?,
  at_start: Stat?,
}

// Opens standard input if there's no path.
pub fn Input.open(path: Path?) -> Input {
  file: io.File? = if path is some(given) { io.open(given) } else { io.open_stdin() }
  at_start = stat(file)
  Input { file, at_start }
}

// Call this only once. The reader works until the Input is dropped.
pub fn Input.reader(self) -> io.Reader {
  if @file is some(file) { file.reader() } else { io.stdin() }
}

// Fails if the recording is a regular file whose size or time isn't what it was when it was opened.
pub fn Input.check_unchanged(self) {
  if @at_start?.kind != :file { return }
  now = stat(@file)
  error.check(
    now?.size == @at_start?.size and now?.modified == @at_start?.modified,
    "the recording changed during the run",
  )
}

// Describes the file that's open, whatever has become of its name. Standard input may be a regular
// file even if it has to be read in order, as when it's partly read or open for writing.
fn stat(file: io.File?) -> Stat? {
  if file is some(opened) { opened.stat() } else { io.stat("/dev/stdin") }
}
