// Opens regular files to read them, and refuses a symbolic link. Root may be running this in the
// logger's folder, so a link there mustn't choose the file.
//
// Each name says what a missing file leads to: `or_none` returns none, and `or_fail` fails.
import file_details
import io

// A link in the log's place is refused in words of its own, since a user may well have named one.
pub data LinkedLog {}

pub LinkedLog is Shown {
  fn text(self) -> LogLine {
    "the log is a symbolic link, so name the file that it leads to"
  }
}

// Whether `path` is a name of this very file, and not a link to it.
pub fn is_named(path: Path, file: io.File) -> Bool {
  io.stat_no_follow(path) is some(stat) and stat.is_same_file(file.stat())
}

pub fn open_or_none(path: Path) -> io.File? {
  loop {
    if io.stat_no_follow(path)?.kind == :link { fail io.error(path, :link) }
    file = file_details.open_regular_file(path) catch io.Error { reason: :missing, .. } {
      return none
    }

    if is_named(path, file) { return file }  // Otherwise it was replaced meanwhile.
  }
}

pub fn open_log_or_none(log: Path) -> io.File? {
  open_or_none(log) catch io.Error { reason: :link, .. } { fail LinkedLog {} }
}

// This doesn't look at the name again, so a link that's put there just then is followed. Check for
// that before anything is written.
pub fn open_log_or_fail(log: Path) -> io.File {
  if io.stat_no_follow(log)?.kind == :link { fail LinkedLog {} }
  file_details.open_regular_file(log)
}
