// The commands that read the side file, and deal with the lines that wait in it.
import file_details
import io
import ./history { Damaged, History }
import ./replacement

fn read_history(side: io.File?) -> History {
  var history = History.new(), line = 0
  if side is some(file) {
    file.each_line(text => {
      line += 1
      history.add(line, text)
    })
  }

  history.check_complete()
  history
}

// Opens the log for `gaps`, and counts the lines that wait. No side file makes this fail.
pub fn open_and_count(log: Path) -> (io.File, Size) {
  loop {
    file = file_details.open_regular_file(log)
    count = read_history(replacement.open_side(log)).waiting_count() catch e {
      Log.line("logmend: lines may be waiting for a person: {e}")
      return (file, 0)
    }

    // If the log was replaced meanwhile, that side file may be the new log's.
    if io.stat(log) is some(stat) and stat.is_same_file(file.stat()) { return (file, count) }
  }
}
