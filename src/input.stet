// The lines of a run. A regular file is read whole before its first step, so that nothing which is
// written to it later can become one. Anything else is read as it arrives.
//
// The same bytes have to give the same lines either way, so a Snapshot does by hand what
// `io.Reader.read_line` does for standard input. end_to_end/line_endings.tests compares the two.
import io

pub type Input = stream(io.Reader) | snapshot(Snapshot)

// The file stays open, so deleting it or giving its name to another isn't a change.
pub type Snapshot { file: io.File, stat: io.Stat, contents: List<u8>, next_line_at: Size }

const byte_order_mark = "\u{feff}"
const chunk_bytes = 65_536

// Opens standard input if there's no path.
pub fn Input.open(path: Path?) -> Input {
  file = io.open(path else return :stream(io.stdin()))
  stat = file.stat()
  if stat.kind is not :file { return :stream(file.into_reader()) }

  contents = file.read_all()

  // As on standard input, a byte order mark is skipped, but only at the very start.
  next_line_at = if contents.starts_with(byte_order_mark) { byte_order_mark.size } else { 0 }
  snapshot = Snapshot { file, stat, contents, next_line_at }

  // A change while it was being read could have mixed two versions.
  snapshot.fail_if_changed()
  :snapshot(snapshot)
}

// Returns the next line without its LF or CR LF, or none at the end.
pub fn Input.read_line(edit self) -> List<u8>? {
  match edit self {
    :stream(reader) => reader.read_line()
    :snapshot(snapshot) => snapshot.read_line()
  }
}

pub fn Input.fail_if_changed(self) {
  if self is :snapshot(snapshot) { snapshot.fail_if_changed() }
}

// As on standard input, only LF ends a line, one CR at its end is dropped, and the last line needs
// no LF.
fn Snapshot.read_line(edit self) -> List<u8>? {
  if @next_line_at >= @contents.size { return none }
  (line, _) = @contents[@next_line_at..].cut('\n')
  @next_line_at += line.size + 1
  copy line.strip_suffix("\r") else line
}

// The bytes show a change that kept the file's time, and the time shows one that was undone.
fn Snapshot.fail_if_changed(self) {
  for at in 0..@contents.size by chunk_bytes {
    chunk = @contents[at..].first_items(chunk_bytes)
    if @file.read_exact(at, chunk.size) != chunk { fail @file.error(:changed) }
  }

  now = @file.stat()
  if now.size != @stat.size or now.modified != @stat.modified { fail @file.error(:changed) }
}
