// Examines a log on disk, and repairs it.
import file_details
import io
import streams
import system
import ./description { Description }
import ./replacement
import ./survey { Survey }

fn examine(description: Description, file: io.File) -> Survey {
  var survey = Survey.new(description)
  var input = file.reader(), lines = streams.LineReader.new(system.no_limit)
  loop {
    has_line = lines.next(() => input.next()) catch streams.LineTooLong(_) {
      panic("lines have no limit")
    }

    if not has_line { return survey }
    survey.add(description, lines.line_with_ending())
  }
}

pub fn examine_all(description: Description, log: Path) -> Survey {
  examine(description, file_details.open_regular_file(log))
}

// `folder` is the one that holds the log. Returns none if the logger has yet to create the log.
pub fn repair(description: Description, folder: Path, log: Path) -> Survey? {
  _turn = replacement.take_turn(folder)
  replacement.settle(log)
  opened = try replacement.open(log)
  survey = examine(description, opened.file)
  if not survey.changes.is_empty() { replacement.replace(log, opened, survey) }
  survey
}
