// What the files that a crash left mean. The commands that tidy them up and those that only read
// both go by this, and it changes nothing.
//
// Renaming the log's draft over the log commits a run. So its next side file counts if the draft is
// gone, and doesn't if it's still there. But if the log was rotated since, the run's files are
// strays, which belong to another log.
import file_details
import io
import ./extents { Extent }
import ./file_names { leftover }
import ./no_follow
import ./side_file { Entry }

// A draft is only ever made of a log that's there. If that's gone, each leftover is a stray.
pub fn has_stray_draft(log: Path) -> Bool {
  io.exists(leftover(log, :log_draft)) and not io.exists(log)
}

// How far the last run got with replacing a log.
pub type Outcome =
  | finished            // or it never began
  | uncommitted         // The log is the old one, so the next side file doesn't count.
  | committed           // The log is the new one, so the next side file is its side file.
  | committed_to_other  // That log was rotated since, so the next side file is a stray.

pub fn outcome(log: Path) -> Outcome {
  if io.exists(leftover(log, :log_draft)) { return :uncommitted }
  if not io.exists(leftover(log, :next_side)) { return :finished }
  if has_stray_entries(log) { :committed_to_other } else { :committed }
}

// They're strays if there's no side file, and the log is gone or isn't what their run left.
fn has_stray_entries(log: Path) -> Bool {
  next_side = leftover(log, :next_side)
  if io.exists(file_names.side(log)) or io.stat_no_follow(next_side)?.kind != :file { return false }
  file = file_details.open_regular_file(log) catch io.Error { reason: :missing, .. } { return true }
  next = no_follow.open_or_none(next_side) else return false

  // Only the last run's heading matters, so earlier lines needn't be understood.
  var last_left = Extent {}
  next.each_line(line => if Entry.read(line) is some(:heading(_, left)) { last_left = left })
  not last_left.is_start_of(file)
}
