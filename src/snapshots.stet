// Opens a log and its side file without waiting for a turn, or tidying up after a crash. Another
// run may be replacing them meanwhile, and a link in place of either is refused.
import io
import ./crashes
import ./file_names { leftover }
import ./no_follow

// Opens the side file that `replacement.settle` would leave.
pub fn open_side_or_none(log: Path) -> io.File? {
  // If it has lost its name since, it may have been dropped with its draft, or kept as a stray.
  next_side = leftover(log, :next_side)
  if no_follow.open_or_none(next_side) is some(next)
      and crashes.outcome(log) == :committed
      and no_follow.is_named(next_side, next) {
    return next
  }

  no_follow.open_or_none(file_names.side(log))
}

// Opens the log and its side file as they were at one moment. Each is none if it's missing.
pub fn open_log_and_side(log: Path) -> (io.File?, io.File?) {
  loop {
    file = no_follow.open_log_or_none(log)
    side = open_side_or_none(log)
    is_same_log = if file is some(opened) {
      no_follow.is_named(log, opened)
    } else {
      not io.exists(log)
    }

    if is_same_log { return (file, side) }
  }
}
