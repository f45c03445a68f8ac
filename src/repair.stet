// Examines a log on disk, and repairs it.
import file_details
import io
import streams
import system
import ./checkpoints { Checkpoint, Sealed }
import ./description { Description }
import ./replacement
import ./report
import ./survey { Survey }

// Anything may have the checkpoint's name, and opening a pipe would wait for a writer forever.
fn load_checkpoint(description: Description, log: Path) -> Sealed? {
  saved = file_details.open_regular_file(replacement.checkpoint_file(log)).read_all() catch e {
    if e.reason is not :missing { Log.line("logmend: examining the whole log: {e}") }
    return none
  }

  Sealed.decode(description, saved)
}

// `input` is the log from the checkpoint on.
fn survey_of(description: Description, from: Checkpoint, take input: io.Reader) -> Survey {
  var survey = Survey.new(from), lines = streams.LineReader.new(system.no_limit)
  loop {
    has_line = lines.next(() => input.next()) catch streams.LineTooLong(_) {
      panic("lines have no limit")
    }

    if not has_line { return survey }
    survey.add(description, lines.line_with_ending())
  }
}

// The log may have been rotated, edited or damaged since the checkpoint was saved.
fn starting_point(description: Description, file: io.File, saved: Sealed?) -> Checkpoint {
  start = Checkpoint.at_start(description)
  some(Sealed { checkpoint, counts_repeats_once, .. }) = saved else return start
  if not checkpoint.extent.is_start_of(file) { return start }
  if counts_repeats_once { return checkpoint }

  // The position holds, but the gaps that are open there have to be counted again.
  survey_of(description, start, file.reader(max_bytes: checkpoint.extent.size)).repaired
}

// Refuses a log that the description doesn't fit, unless it `is_trusted`. It is once it has a
// checkpoint, so that garbage can't then keep the logger from starting.
fn examine(description: Description, file: io.File, from: Checkpoint, is_trusted: Bool) -> Survey {
  survey = survey_of(description, from, file.reader(at: from.extent.size))
  if survey.evidence.doubts_description() and not is_trusted {
    fail replacement.Refusal.wrong_description
  }

  survey
}

pub fn examine_unverified(
  description: Description,
  log: Path,
  file: io.File,
  force: Bool,
) -> Survey {
  saved = load_checkpoint(description, log)
  from = starting_point(description, file, saved)
  examine(description, file, from, is_trusted: force or saved is not none)
}

pub fn examine_all(description: Description, log: Path, file: io.File) -> Survey {
  is_trusted = load_checkpoint(description, log) is not none
  examine(description, file, Checkpoint.at_start(description), is_trusted)
}

pub fn preview(description: Description, log: Path, force: Bool) -> Survey {
  examine_unverified(description, log, replacement.open_to_read(log), force)
}

// Returns whether the report got out. The logger may start either way.
pub fn deliver(text: Str) -> Bool {
  claim if result { io.write_stdout returned _ }

  io.write_stdout(text) catch e {
    Log.line("logmend: the report was lost: {e}")
    return false
  }

  true
}

// Repairs the log and prints the report. `folder` is the one that holds the log.
pub fn repair(description: Description, folder: Path, log: Path, force: Bool) {
  // The verified position never moves past gaps that nobody has been told of.
  claim before replacement.save_checkpoint(_, _) { io.write_stdout returned _ }

  // Once the log is mended, nothing keeps the logger from starting.
  claim if replacement.replace returned _ { succeeds }

  // Another log's files are out of the way before any is written that could take their names.
  claim before replacement.replace(_, _, _) { replacement.keep_strays returned _ }

  _turn = replacement.take_turn(folder)
  strays = replacement.settle(log)
  opened = replacement.open(log) else {
    replacement.keep_strays(log, strays)
    _ = deliver("there's no log yet\n")
    return
  }

  survey = examine_unverified(description, log, opened.file, force)
  replacement.keep_strays(log, strays)  // Only now, so that a refusal leaves them alone.
  if not survey.changes.is_empty() { replacement.replace(log, opened, survey.rewrite()) }
  if deliver(report.full(description, survey)) and survey.is_worth_a_checkpoint() {
    // The log is sound by now, so the logger may start with or without a checkpoint.
    replacement.save_checkpoint(log, survey.repaired.encode(description)) catch e {
      Log.line("logmend: the verified position wasn't saved: {e}")
    }
  }
}
