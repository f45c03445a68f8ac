// Surveys a log on disk, and refuses a new description that the log doesn't seem to fit.
import file_details
import io
import streams
import system
import ./checkpoints { Checkpoint, Sealed }
import ./description { Description }
import ./file_names
import ./survey { Survey }

pub data WrongDescription {}

pub WrongDescription is Shown {
  fn text(self) -> LogLine {
    "most lines don't fit the description, so correct it, or repair with --force"
  }
}

// Anything may have the checkpoint's name, and opening a pipe would wait for a writer forever.
fn load_checkpoint(description: Description, log: Path) -> Sealed? {
  saved = file_details.open_regular_file(file_names.checkpoint(log)).read_all() catch e {
    if e.reason is not :missing { Log.line("logmend: examining the whole log: {e}") }
    return none
  }

  Sealed.decode(description, saved)
}

// `input` is the log from the checkpoint on.
fn survey_of(description: Description, from: Checkpoint, take input: io.Reader) -> Survey {
  var survey = Survey.new(from), lines = streams.LineReader.new(system.no_limit)
  loop {
    has_line = lines.next(() => input.next()) catch streams.LineTooLong(_) {
      panic("lines have no limit")
    }

    if not has_line { return survey }
    survey.add(description, lines.line_with_ending())
  }
}

// The log may have been rotated, edited or damaged since the checkpoint was saved.
fn starting_point(description: Description, file: io.File, saved: Sealed?) -> Checkpoint {
  start = Checkpoint.at_start(description)
  some(Sealed { checkpoint, counts_repeats_once, .. }) = saved else return start
  if not checkpoint.extent.is_start_of(file) { return start }
  if counts_repeats_once { return checkpoint }

  // The position holds, but the gaps that are open there have to be counted again.
  survey_of(description, start, file.reader(max_bytes: checkpoint.extent.size)).repaired
}

// How much of a log is examined.
pub type Scope = unverified | whole_log

// `file` is the one that `log` names. With `force`, no description is refused.
pub fn examine(
  description: Description,
  log: Path,
  file: io.File,
  scope: Scope,
  force: Bool,
) -> Survey {
  saved = load_checkpoint(description, log)
  from = match scope {
    :unverified => starting_point(description, file, saved)
    :whole_log => Checkpoint.at_start(description)
  }

  survey = survey_of(description, from, file.reader(at: from.extent.size))

  // A description is trusted once it has a checkpoint, even one whose position no longer holds, so
  // that garbage can't then keep the logger from starting.
  is_trusted = saved is not none
  if survey.evidence.doubts_description() and not is_trusted and not force {
    fail WrongDescription {}
  }

  survey
}
