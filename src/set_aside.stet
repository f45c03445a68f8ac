// The commands that read the side file, and deal with the lines that wait in it.
import file_details
import io
import json
import ./description { Description }
import ./examining
import ./history { History }
import ./places { Place }
import ./replacement { IdleLog }
import ./restoring { Request }
import ./rewinding
import ./side_file
import ./snapshots

// The log was rotated or edited after a repair or a restore.
pub data NoOriginal {}

pub NoOriginal is Shown {
  fn text(self) -> LogLine {
    "the log was rotated or edited, so its original can't be rebuilt"
  }
}

fn read_history(side: io.File?) -> History {
  var history = History.new(), line = 0
  if side is some(file) {
    file.each_line(text => {
      line += 1
      history.add(line, text)
    })
  }

  history.check_complete()
  history
}

// Opens the log for `gaps`, and counts the lines that wait. No side file makes this fail.
pub fn open_and_count(log: Path) -> (io.File, Size) {
  loop {
    file = file_details.open_regular_file(log)
    count = read_history(snapshots.open_side_or_none(log)).waiting_count() catch e {
      Log.line("logmend: lines may be waiting for a person: {e}")
      return (file, 0)
    }

    // If the log was replaced meanwhile, that side file may be the new log's.
    if io.stat(log) is some(stat) and stat.is_same_file(file.stat()) { return (file, count) }
  }
}

// Returns the bytes that the logger wrote, in parts.
pub fn original(log: Path) -> List<List<u8>> {
  (some(file), side) = snapshots.open_log_and_side(log) else fail io.error(log, :missing)
  rewound = rewinding.rewind(file.read_all(), read_history(side).sections)
  if rewound.lost_count > 0 { fail NoOriginal {} }
  rewound.parts
}

// A log and its side file. If the log is gone, it has no bytes and no places.
data Files { log: List<u8>, history: History, places: List<Place> }

// Fails if the side file can't be understood, by itself or against the log.
fn read_files(path: Path, take contents: List<u8>?, side: io.File?) -> Files {
  history = read_history(side)
  log = contents else {
    if side is none { fail io.error(path, :missing) }
    return Files { log: [], history, places: [] }
  }

  found = places.find(log, history.sections)
  Files { log, history, places: found }
}

// Returns the list of the lines that wait.
pub fn pending(description: Description, log: Path) -> Text {
  (file, side) = snapshots.open_log_and_side(log)
  files = read_files(log, file?.read_all(), side)
  placed = Set.of(files.places.map(place => place.number))
  var text = ""
  for index, line in files.history.lines {
    if line.state != :waiting { continue }
    number = index + 1
    remark = if not placed.has(number) {
      " (place lost)"
    } else if restoring.fitted(description, line) is not none {
      " (fits now)"
    } else {
      ""
    }

    text += "{number} {line.reason.name} {json.encode(line.removed)}{remark}\n"
  }

  if text == "" { "nothing waits\n" } else { text }
}

// `folder` is the one that holds the log.
pub fn dismiss(folder: Path, log: Path, number: Int) {
  // The log is left alone, and no file is changed unless the line waits.
  claim never uses files except [
    files.read,
    replacement.take_turn,
    replacement.settle,
    replacement.keep_strays,
    replacement.add_to_side_file,
  ]

  claim before replacement.settle(_) { History.is_waiting(_, number) returned true }
  claim before replacement.keep_strays(_, _) { replacement.settle returned _ }
  claim before replacement.add_to_side_file(_, _) { replacement.keep_strays returned _ }

  _turn = replacement.take_turn(folder)
  (file, side) = snapshots.open_log_and_side(log)

  // Only the history is needed. But the log is read and the places are found too, since that's what
  // shows an altered side file, which a dismissal has to refuse as a restore would.
  history = read_files(log, file?.read_all(), side).history
  if not history.is_waiting(number) { fail restoring.Refusal.not_waiting }

  replacement.keep_strays(log, replacement.settle(log))
  replacement.add_to_side_file(log, side_file.dismissal_line(number))
}

// Returns the numbers of the lines that were put back.
pub fn restore(description: Description, folder: Path, log: Path, request: Request) -> List<Size> {
  // No file is changed until the request has been accepted, and the log only if a repair would be.
  claim never uses files except [
    files.read,
    replacement.take_turn,
    replacement.settle,
    replacement.keep_strays,
    replacement.replace,
  ]

  claim before replacement.settle(_) { restoring.choose returned _ }
  claim before replacement.keep_strays(_, _) { replacement.settle returned _ }
  claim before replacement.replace(_, _, _) {
    replacement.keep_strays returned _
      and examining.examine(scope: :unverified, force: false) returned _
  }

  _turn = replacement.take_turn(folder)
  opened = IdleLog.open_no_follow_or_none(log)
  if opened is some(old_log) {
    // This is only to refuse a description that a repair would.
    _ = examining.examine(description, log, old_log.file, :unverified, force: false)
  }

  files = read_files(log, opened?.file.read_all(), snapshots.open_side_or_none(log))
  restorations = restoring.choose(description, files.history, files.places, request)

  // What a crash left is only tidied up now, since a refusal changes nothing.
  replacement.keep_strays(log, replacement.settle(log))
  if opened is some(old_log) and not restorations.is_empty() {
    rewrite = restoring.rewrite(files.log, restorations)
    replacement.replace(log, old_log, rewrite) catch replacement.Refusal(:written_late) {
      Log.line("logmend: another program wrote to the log just then, so restart it")
    }
  }

  restorations.map(restoration => restoration.restored)
}
