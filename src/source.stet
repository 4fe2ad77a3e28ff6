// Reads the chart from wherever it comes, and sees that `-o` won't replace it.
import cli
import io

pub type OverwritesChart {}

type Source =
  | named(cli.File)
  | redirected(io.File)  // Standard input is a file, as after `< floor.txt`.
  | piped

fn source_of(chart: cli.File?) -> Source {
  if chart is some(name) { return :named(name) }
  file = io.open_stdin() else return :piped
  :redirected(file)
}

fn Source.read_all(self) -> List<u8> {
  match self {
    :named(name) => io.reader(name.path()).read_all()
    :redirected(file) => file.read_all()
    :piped => io.read_stdin()
  }
}

fn Source.is_same_file(self, path: Path) -> Bool {
  match self {
    :named(name) => io.is_same_file(name.path(), path)
    :redirected(file) => io.stat(path) is some(saved) and saved.is_same_file(file.stat())
    :piped => false
  }
}

// These are standard input by another name. After `< floor.txt` they look like an ordinary file, so
// only the name tells that the chart comes on standard input.
fn names_standard_input(name: cli.File) -> Bool { name.text() is "/dev/stdin" | "/dev/fd/0" }

// Whether the chart comes on standard input or through a pipe, so that any file may be its source.
fn Source.is_streamed(self) -> Bool {
  match self {
    :named(name) => names_standard_input(name) or io.stat(name.path())?.kind != :file
    :redirected(_) | :piped => true
  }
}

// Whether it's a file with exactly these bytes. A device or a pipe is never read.
fn has_bytes(path: Path, bytes: [u8]) -> Bool {
  saved = io.stat(path) else return false
  saved.kind is :file and saved.size == bytes.size and io.read(path) == bytes
}

// Reads the chart, from standard input if none is named. Fails if saving to `out` could replace it.
pub fn read_chart(chart: cli.File?, out: Path?) -> List<u8> {
  source = source_of(chart)
  saved = out else return source.read_all()

  // The chart's own file is refused unread, since reading a named pipe would wait for its writer.
  if source.is_same_file(saved) { fail OverwritesChart {} }

  bytes = source.read_all()
  if source.is_streamed() and has_bytes(saved, bytes) { fail OverwritesChart {} }
  bytes
}
