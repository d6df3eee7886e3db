// Reads a file or standard input, and refuses a file that's written to meanwhile. What was read of
// one could be a mix of two versions, or end partway through a line.
import io
import system { FileTime }

pub data Changed { name: LogLine }

pub Changed is Shown {
  fn text(self) -> LogLine { "{@name} changed while being read" }
}

// Passes `read` the file at `path`, or standard input if there's none.
pub fn read_unchanged<T: Owned, E>(path: Path?, read: fn(take io.Reader) -> T fails E) -> T {
  file: io.File? = if path is some(own) { io.open(own) } else { io.open_stdin() }
  changed = Changed { name: if path is some(own) { "{own}" } else { "standard input" } }
  first = version_of(file)
  input = if file is some(own) { own.reader() } else { io.stdin() }

  // A change can tear a line or cut a read short, and then it's the change that's reported.
  contents = read(input) catch e {
    if version_of(file) != first { fail changed }
    fail e
  }

  if version_of(file) != first { fail changed }
  contents
}

data Version { size: Int, modified: FileTime }

// It asks about what's open, so a rename or a removal makes no difference. Only a regular file has
// a version, since a pipe's time moves with each write.
fn version_of(file: io.File?) -> Version? {
  // Standard input can be a file even if `open_stdin` gave none, as when a script has read its top.
  stat = if file is some(own) { own.stat() } else { try io.stat("/dev/stdin") }
  if stat.kind is :file { Version { size: stat.size, modified: stat.modified } } else { none }
}
